fn are_merged(first: Str, second: Str) -> Bool {
  var wordings = Wordings.new()
  _ = wordings.add(first)
  wordings.add(second) == 0
}

test "texts that differ only in spacing are merged" {
  expect are_merged(
    "Use it freely.",
    each("Use it freely.", "  Use  it\tfreely.\n", "Use\r\nit\n\n\u{c}freely."),
  )
}

test "any other difference keeps texts apart" {
  expect not are_merged(
    "Use it freely.",
    each(
      "use it freely.",
      "Use it freely",
      "Use freely. it",
      "Useit freely.",
      "Use it freely. Not",
      "Use\u{a0}it freely.",
    ),
  )
}

test "the first spacing is the one that's kept" {
  var wordings = Wordings.new()
  positions = ["a  b", "c", "a b", "c", "a b"].map(text => wordings.add(text))
  expect positions == [0, 1, 0, 1, 0]
  expect wordings.texts == ["a  b", "c"]
}

test "of the first 256 characters, just five are spacing" {
  spacing = List.filled_by(256, code => Char(u8(code))).filter(c => are_merged("a b", "a{c}b"))
  expect spacing == ['\t', '\n', '\u{c}', '\r', ' ']
}
