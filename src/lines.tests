fn written(number: Size) -> Text {
  var lines = Lines(0)
  lines.add("<")
  lines.add_number(number)
  lines.add_snippet(Snippet(", "))
  lines.add_padded(number % 1_000_000, 6)
  lines.finish().utf8_lossy()
}

fn plainly_written(number: Size) -> Text { "<{number}, {(number % 1_000_000).zero_pad(6)}" }

test "numbers on both sides of each power of ten" {
  number = 10.pow(each(0..=16)) + each(-1, 0, 1)
  expect written(number) == plainly_written(number)
}

test "any number is written as interpolation writes it" (number: Size) {
  expect written(number) == plainly_written(number)
}
