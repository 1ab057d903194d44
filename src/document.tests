import ./testing/samples { Fragment }

fn values(bytes: [u8]) -> List<Value> {
  document = Document.new(bytes)
  List.filled_by(document.code_points.count(), code_point => document.value(code_point))
}

test "an empty file has no pieces" { expect Document.new([]).code_points.count() == 0 }

test "the character after a bad sequence is kept" {
  expect values([0xe2, 0x82, 0x41]) == [:broken(:truncated(3)), :valid('A')]
  expect values([0xf0, 0xc3, 0xa9]) == [:broken(:truncated(4)), :valid('é')]
  expect values([0xc0, 0xaf, 0xaf, 0x2f])
    == [:broken(:overlong(0x2f)), :broken(:stray), :valid('/')]
}

test "the good characters are those that a lossy decoder keeps" (fragments: List<Fragment>) {
  bytes = samples.join(fragments)
  good = values(bytes).filter_map(value => if value is :valid(char) { char } else { none })
  kept = bytes.utf8_lossy().char_list()
  expect good.filter(char => char != '\u{fffd}') == kept.filter(char => char != '\u{fffd}')
  expect (good.size == values(bytes).size) == (bytes.utf8() is not none)
}
