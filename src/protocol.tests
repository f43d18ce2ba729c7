test "a detection keeps its notes" {
  detection = parse_detection(" 7 57388.5 10.5 -30 band=r  Δmag=1.2 ")
  expect detection.id == 7
    and detection.sighting == Sighting { place: sky.place(10.5, -30.0), year: 2016.0 }
  expect detection.text == "7 57388.5 10.5 -30 band=r  Δmag=1.2"
}

test "a bad detection is refused with the reason" {
  expect parse_detection("7 61000 10") fails :bad_fields
  expect parse_detection("{each("-1", "1.5", "9223372036854775808")} 61000 10 0") fails :bad_id
  expect parse_detection("7 0 10 0") fails :bad_date
  expect parse_detection("7 61000 {each("-0.1", "360.1", "nan")} 0") fails :bad_ra
  expect parse_detection("7 61000 10 {each("-90.1", "90.1", "inf")}") fails :bad_dec
}

test "a detection's notes can't forge a line" {
  expect parse_detection("7 61000 10 0 a{each("\r", "\x1b", "\u{2028}")}b") fails :bad_text
  expect parse_detection([255]) fails :bad_text
}

test "a target may have a drift" {
  expect parse_target("m31 10.68 41.27 5400") == Target("m31", 10.68, 41.27, 5400.0)
  expect parse_target("α-Cen\t219.9 -60.8 2 -3679.25 473.67 2000")
    == Target("α-Cen", 219.9, -60.8, 2.0, Motion { east: -3679.25, north: 473.67, epoch: 2000.0 })
}

test "a bad target is refused with the reason" {
  expect parse_target(
    each("", "a 1 2", "a 1 2 3 4 5", "a 1 2 3 4 5 2000 6").bytes
  ) fails :bad_fields
  expect parse_target("a 361 2 3") fails :bad_ra
  expect parse_target("a 1 x 3") fails :bad_dec
  expect parse_target("a 1 2 {each("0", "-1", "324001")}") fails :bad_radius
  expect parse_target("a 1 2 3 {each("100001 0", "0 nan")} 2000") fails :bad_drift
  expect parse_target("a 1 2 3 4 5 57388.5") fails :bad_epoch
  expect parse_target("a\rb 1 2 3") fails :bad_text
}

test "the extremes of each range are accepted" {
  _ = parse_target("a {each("0 -90", "360 90")} {each("1e-300", "324000")} 100000 -100000 1900")
}

test "no line makes a parser panic" (line: List<u8>) {
  _ = parse_detection(line) catch _ {}
  _ = parse_target(line) catch _ {}
  _ = parse_command(line) catch _ {}
}

test "a look back's count is digits alone, from 1 to 200,000" {
  expect parse_command("LOOKBACK 1") == :look_back(1)
  expect parse_command("LOOKBACK\t200000") == :look_back(200_000)
  expect parse_command("LOOKBACK {"0".repeat(30)}7") == :look_back(7)
  bad = each("0", "200001", "-1", "+1", "1.0", "1e3", "1_0", "ten", "18446744073709551617")
  expect parse_command("LOOKBACK {bad}") fails :bad_count
  expect parse_command("LOOKBACK {each("1 2", "")}") fails :bad_command
}
