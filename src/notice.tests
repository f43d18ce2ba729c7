fn notice_for(targets: [Str], detection: Str) -> Text {
  index = Index(targets.map(line => protocol.parse_target(line)))
  compose(index, protocol.parse_detection(detection))
}

test "a notice has the detection, its nearest target and the others in order" {
  targets = ["galaxy 10 20.5 3600", "star 10 20.0005 2", "elsewhere 11 20 2", "quasar 10 19.999 4"]
  expect notice_for(targets, "7 61000 10 20 band=r")
    == "MATCH 3 7 61000 10 20 band=r\nNEAREST star 1.800000\nALSO quasar 3.600000\nALSO galaxy 1800.000000\n"
}

test "a closer target is left out if its own radius is too small" {
  expect notice_for(["close 10 0.0001 0.3", "far 10 0.001 4"], "7 61000 10 0")
    == "MATCH 1 7 61000 10 0\nNEAREST far 3.600000\n"
}

test "ties go by name, and the edge of a radius counts" {
  targets = ["b 10 -1 3600", "a 10 1 3600", "c 9 0 3600"]
  expect notice_for(each(targets[..], targets.reversed()[..]), "7 61000 10 0")
    == "MATCH 3 7 61000 10 0\nNEAREST a 3600.000000\nALSO b 3600.000000\nALSO c 3600.000000\n"
}

test "which target is nearest depends on the date" {
  targets = ["fixed 10 0.001 60", "runner 10 -0.01 60 0 3600 2016"]
  expect notice_for(targets, "1 57388.5 10 0").contains("NEAREST fixed 3.600000\nALSO runner 36.0")
  expect notice_for(targets, "2 61041 10 0").contains("NEAREST runner 0.000000\nALSO fixed 3.6")
}

test "there's no notice if nothing matches" {
  expect notice_for(["star 10 20 2"], "7 61000 10 21") == ""
}

test "targets with the same name and place are each listed" {
  expect notice_for(["twin 10 0 1", "twin 10 0 1", "twin 10 0 2"], "7 61000 10 0")
    == "MATCH 3 7 61000 10 0\nNEAREST twin 0.000000\nALSO twin 0.000000\nALSO twin 0.000000\n"
}
