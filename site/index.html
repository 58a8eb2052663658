<!doctype html>
<html lang="en">
<head>
  <meta charset="utf-8">
  <meta name="viewport" content="width=device-width, initial-scale=1">
  <title>A Roof Until Friday</title>
  <meta name="description" content="One family’s year of runaway prices, drafted as blueprint roofs that wear thin before payday.">
  <meta name="theme-color" content="#123a70">
  %SCRIPTS%
  %STYLES%
</head>
<body></body>
</html>
