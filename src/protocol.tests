test "a detection keeps its notes" {
  detection = parse_detection(" 7 57388.5 10.5 -30 band=r  Δmag=1.2 ")
  expect detection.id == 7 and detection.year == 2016.0
  expect detection.text == "7 57388.5 10.5 -30 band=r  Δmag=1.2"
}

test "a bad detection is refused with the reason" {
  expect parse_detection("7 61000 10") fails :bad_fields
  expect parse_detection("{each("-1", "1.5", "9223372036854775808")} 61000 10 0") fails :bad_id
  expect parse_detection("7 0 10 0") fails :bad_date
  expect parse_detection("7 61000 {each("-0.1", "360.1", "nan")} 0") fails :bad_ra
  expect parse_detection("7 61000 10 {each("-90.1", "90.1", "inf")}") fails :bad_dec
}

test "a detection's notes can't forge a line" {
  expect parse_detection("7 61000 10 0 a{each("\r", "\x1b", "\u{2028}")}b") fails :bad_text
  expect parse_detection([255]) fails :bad_text
}

test "no line makes a parser panic" (line: List<u8>) {
  _ = parse_detection(line) catch _ {}
}
