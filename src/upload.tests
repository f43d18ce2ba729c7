test "an upload gives all of its targets, or the first line that's wrong" (is_good: List<Bool>) {
  var upload = Upload()
  for i, good in is_good {
    upload.add_line("star-{i} 10 {if good { 0 } else { 91 }} 1", true)
  }

  if is_good.find(false) is some(at) {
    expect upload.finish() fails Refusal { problem: :bad_dec, line_number }
      and line_number == at + 1
  } else {
    expect upload.finish().map(it => it.name) == List.filled_by(is_good.size, i => "star-{i}")
  }
}

test "an upload is refused if memory runs short, even for a moment" {
  var upload = Upload()
  for has_memory in [true, false, true] { upload.add_line("star 10 0 1", has_memory) }

  expect upload.finish() fails Refusal { problem: :full, line_number: 2 }
}
