const sources = embed "../src/"
const main_sheet: Str = embed "../style.css"

// Each media query that asks about the window's size, on one line, with the name of its sheet.
fn size_queries() -> List<(Text, Text)> {
  var sheets: List<(Text, Text)> = [("style.css", main_sheet)]
  for (name, bytes) in sources {
    if name.ends_with(".css") { sheets.push((name, bytes.utf8_lossy())) }
  }

  var found = List<(Text, Text)>()
  for (name, sheet) in sheets {
    for rule in sheet.split_text("@media").list()[1..] {
      query = rule.cut('{').0.words().list().join(" ")
      if ["width", "height", "orientation"].any(it => query.contains(it)) {
        found.push((name, query))
      }
    }
  }

  found
}

// How a style sheet should write the shapes that this query names.
fn written_out(query: Str) -> Text {
  Shape.all
    .filter(shape => query.contains("/* {shape.name} */"))
    .map(shape => "/* {shape.name} */ {shape.query}")
    .join(", ")
}

test "every style sheet names the shapes of window that it asks for, and has their queries" {
  expect size_queries().filter(it => it.1 != written_out(it.1)) == []
}

test "every shape is used by some style sheet" {
  queries = size_queries().map(it => it.1)
  expect Shape.all.filter(shape => not queries.any(it => it.contains("/* {shape.name} */"))) == []
}
