// Ilka's handwriting, as pencil strokes. Capitals start at y = 1 and small letters at 6, the
// baseline is at 14, and tails reach 19.

// A letter's width, and its strokes as an SVG path.
pub table glyph(letter: Char) -> (F64, Str)? {
  ' '  => (3.0, "")
  'a'  => (7.0, "M5.8 7C3 4.5 0 8 0 11.3S3.5 15 5.7 9.5M6 6L5.6 12Q5.6 14 7 13.7")
  'b'  => (6.0, "M.6 0L0 13.5M.3 9C3 4.5 6.3 6 6 9.5S2.5 15 0 13.3")
  'c'  => (5.5, "M5.3 7C3 4.5 0 7.5 0 10.7S3 15 5.5 12.5")
  'd'  => (7.0, "M5.7 7C3 4.5 0 8 0 11.3S3.5 15 5.7 9.5M6.3 0L5.6 12Q5.6 14 7 13.7")
  'e'  => (5.8, "M.2 10.4C7 10 6 5.7 3.4 6C-1 6.5 -1 14 2.8 14Q4.5 14 5.8 12.5")
  'f'  => (4.6, "M5.8 .8C3 -1 2 2 2 5L1.5 16M-.3 6.8L4.8 6.3")
  'g'  => (6.2, "M5.8 7C3 4.5 0 8 0 11S3.5 14.5 5.8 9.5M6 6L5.7 15.5C5.4 20 1.5 19.7 0 17.7")
  'h'  => (6.3, "M.6 0L0 14M.2 10.5C2.5 5 5.8 5 5.7 8.5S5.4 13 6.3 14")
  'i'  => (1.8, "M.7 6.2L.3 12Q.3 14.2 1.8 13.7M.8 2.5l.2 .4")
  'j'  => (2.4, "M2 6.2L1.8 16Q1.4 20 -1.8 18.3M2.1 2.5l.2 .4")
  'k'  => (5.6, "M.6 0L0 14M5 6L.4 10.4M2 9.2Q3.5 13 5.6 14")
  'l'  => (2.0, "M.9 0L.2 11.5Q.2 14.3 2 13.7")
  'm'  => (10.0, "M.2 6L0 14M.2 10C2 5 5 5 4.9 8.5L4.7 13.6M4.9 10C6.8 5 9.6 5 9.5 8.5S9.2 13 10 14")
  'n'  => (6.3, "M.2 6L0 14M.2 10.5C2.5 5 5.8 5 5.7 8.5S5.4 13 6.3 14")
  'o'  => (6.0, "M3.4 6C-.8 6.3 -1.2 14 2.7 14S7.5 6.4 2.8 6.3")
  'p'  => (6.2, "M.5 6L0 19M.4 9C3 4.5 6.4 6 6.2 9.5S3 15 .4 13.2")
  'q'  => (6.6, "M5.8 7C3 4.5 0 8 0 11S3.5 14.5 5.8 9.5M6 6L5.3 19L7.3 17.3")
  'r'  => (4.6, "M.2 6L.1 14M.2 10.3Q2.2 5 4.8 6.4")
  's'  => (5.0, "M4.8 6.6C2 4.8 -1.3 8 2.3 9.7S4 15.5 0 13.3")
  't'  => (4.8, "M2.2 2L1.6 11.5Q1.6 15 4.6 13.2M-.3 6.5L4.9 6")
  'u'  => (7.0, "M.4 6C-1 15 2.5 16.5 5.7 9.5M5.9 6L5.6 12Q5.6 14 7 13.7")
  'v'  => (5.8, "M0 6.2L2.5 14Q5 10 5.8 6")
  'w'  => (9.0, "M0 6.2L1.8 14L4.5 7.7L6.5 14Q8.7 10 9 6")
  'x'  => (5.6, "M.2 6.2L5.4 14M5.6 6L0 14")
  'y'  => (6.0, "M.4 6C-1 14.5 2.5 16 5.7 9.5M5.9 6L5.6 15.5C5.3 20 1.5 19.7 0 17.7")
  'z'  => (5.6, "M.3 6.3L5.3 6L0 14L5.7 13.7")
  'A'  => (9.0, "M0 14L4.9 1L9 14M1.2 9.8L8.2 9.2")
  'B'  => (7.5, "M.7 1L.3 14M0 1.5C8 -.5 8.5 6 2.2 7C10 6.5 9 15 0 13.8")
  'C'  => (8.2, "M8 2.3C4 -1.5 0 3.5 0 8.5S5 16 8.2 12")
  'D'  => (8.4, "M.9 1L.5 14M0 1.2C11 0 11.5 14 0 14")
  'E'  => (7.0, "M7 1L.6 1.3L.2 14L7 13.7M.4 7.5L5.6 7.1")
  'F'  => (6.5, "M7.2 1L.6 1.3L.2 14M.4 7.5L5.6 7.1")
  'G'  => (8.8, "M8 2.3C4 -1.5 0 3.5 0 8.5C0 16 8.3 15.5 8.4 8.2L4.6 8.5")
  'H'  => (8.0, "M.5 1L0 14M8 1L7.6 14M0 7.7L8 7.2")
  'I'  => (4.0, "M2.2 1L1.8 14M.2 1.2L4.2 1M0 14L4 13.8")
  'J'  => (6.2, "M5.9 1L5.7 10C5.5 15.5 .5 15 0 11.3")
  'K'  => (7.6, "M.5 1L0 14M7.3 1L.4 8.4M2.4 6.6Q4.8 12 7.6 14")
  'L'  => (6.4, "M.7 1L.2 14L6.5 13.6")
  'M'  => (11.0, "M0 14L1.4 1L5.4 10.5L10 1L11 14")
  'N'  => (8.4, "M0 14L.6 1L7.8 14L8.4 1")
  'O'  => (9.4, "M5.3 1C-1.3 1.3 -1.8 14 4.3 14S11.7 1.4 4.2 1.3")
  'P'  => (7.0, "M.7 1L.3 14M0 1.5C9.5 -1 9.5 8.6 .6 8.4")
  'Q'  => (9.6, "M5.3 1C-1.3 1.3 -1.8 14 4.3 14S11.7 1.4 4.2 1.3M5.3 10.5L9.6 15.5")
  'R'  => (7.6, "M.7 1L.3 14M0 1.5C9 -1 9.3 7.7 1.6 7.7Q4.5 12 7.6 14")
  'S'  => (7.2, "M7 2C2.5 -1 -2.3 4.5 3.4 7.2S5.5 16.5 0 12.7")
  'T'  => (8.0, "M-.3 1.4L9 .9M4.4 1.2L4 14")
  'U'  => (8.2, "M.5 1L.1 9C0 16 7.7 15.5 7.9 9L8.2 1")
  'V'  => (8.4, "M0 1L3.8 14L8.6 1")
  'W'  => (12.0, "M0 1L2.5 14L6.1 4.5L9 14L12.4 1")
  'X'  => (8.0, "M.4 1L7.7 14M8 1L0 14")
  'Y'  => (7.6, "M0 1L3.8 7.7L8 1M3.8 7.7L3.5 14")
  'Z'  => (7.8, "M.4 1.3L7.6 1L0 14L7.8 13.7")
  '0'  => (6.8, "M3.8 2C-1 2.3 -1.2 14 3.1 14S8.4 2.3 3.2 2.2")
  '1'  => (3.8, "M0 4.8L3.2 2L2.8 14")
  '2'  => (6.8, "M.5 4.3C3 -.3 11 2.5 0 14L6.8 13.7")
  '3'  => (6.5, "M.7 3C6 0 8 6 2.5 7.4C9 7.4 6.5 16.5 0 13")
  '4'  => (7.2, "M5.2 14L5.5 2L0 10.4L7.3 10.1")
  '5'  => (6.5, "M6.3 2L1.3 2.2L.7 7.3C9 4.5 7.5 17 0 13")
  '6'  => (6.6, "M5.5 2C-1 3 -1.5 14 3.2 14C8 14 7.5 4.5 .4 9")
  '7'  => (6.4, "M0 2.3L6.6 2L2.2 14M2 8.3L6.3 8")
  '8'  => (6.6, "M3.6 2C-4.5 4 11.5 10.5 4 14C-6 14 11.5 3 3.6 2")
  '9'  => (6.6, "M6.3 3.3C1 -1.5 -3.5 11.5 6 7.2M6.4 3Q6.4 10 4 14")
  '.'  => (2.0, "M1.2 13.2a.4 .4 0 1 0 .1 0")
  ','  => (1.4, "M1 13.2Q1.2 15 -.2 16.2")
  ':'  => (1.6, "M.8 7l.3 .3M.6 13.5l.3 .3")
  '!'  => (2.0, "M1.2 1L.9 10M.7 13.5l.3 .3")
  '?'  => (5.8, "M0 3C3 -1.5 9 2.5 3.8 6.7Q2.5 7.8 2.6 10M2.4 13.5l.3 .3")
  '’'  => (1.0, "M1 1Q1.2 3 0 4.3")
  '-'  => (4.0, "M0 9.2L4 8.8")
  '+'  => (6.6, "M0 8.6L6.6 8.4M3.4 5L3.2 12")
  else => none
}
