import ./testing/samples

fn is_broken(bytes: [u8], size: Int, fault: Fault) -> Bool {
  decode(bytes, 0) == Sequence { size, value: :broken(fault) }
}

test "the first and last character of each size is valid" {
  text = each("\0", "\x7f", "\u{80}", "\u{7ff}", "\u{800}", "\u{ffff}", "\u{10000}", "\u{10ffff}")
  expect decode(text, 0) == Sequence { size: text.size, value: :valid(text.char_list()[0]) }
}

test "an overlong form is caught at each size" {
  expect is_broken([0xc0, 0x80], 2, :overlong(0))
  expect is_broken([0xc0, 0xaf], 2, :overlong(0x2f))
  expect is_broken([0xc1, 0xbf], 2, :overlong(0x7f))
  expect is_broken([0xe0, 0x9f, 0xbf], 3, :overlong(0x7ff))
  expect is_broken([0xf0, 0x8f, 0xbf, 0xbf], 4, :overlong(0xffff))
}

test "surrogates are caught, and their neighbors aren't" {
  expect is_broken([0xed, 0xa0, 0x80], 3, :surrogate(0xd800))
  expect is_broken([0xed, 0xbf, 0xbf], 3, :surrogate(0xdfff))
  expect decode([0xed, 0x9f, 0xbf], 0).value == :valid('\u{d7ff}')
  expect decode([0xee, 0x80, 0x80], 0).value == :valid('\u{e000}')
}

test "values past U+10FFFF are caught" {
  expect is_broken([0xf4, 0x90, 0x80, 0x80], 4, :too_large(0x11_0000))
  expect is_broken([0xf7, 0xbf, 0xbf, 0xbf], 4, :too_large(0x1f_ffff))
}

test "a byte that begins nothing stands alone" {
  expect is_broken([each(0x80, 0xbf), 0x80], 1, :stray)
  expect is_broken([each(0xf8, 0xff), 0x80], 1, :impossible)
}

test "a truncated sequence stops at the end, or before the next character" {
  expect is_broken([0xc3], 1, :truncated(2))
  expect is_broken([0xe2, 0x82, 0x41], 2, :truncated(3))
  expect is_broken([0xf0, 0x9f, 0x98, 0xc3, 0xa9], 3, :truncated(4))
  expect is_broken([0xf0, 0x41, 0x80, 0x80], 1, :truncated(4))
}

test "the decoder agrees with the standard library's" {
  edges: List<u8> = [0x00, 0x7f, 0x80, 0x8f, 0x90, 0x9f, 0xa0, 0xbf, 0xc0, 0xff]
  for lead in 0..256 {
    for second in edges {
      for third in edges {
        for fourth in edges {
          bytes = [u8(lead), second, third, fourth]
          sequence = decode(bytes, 0)
          match sequence.value {
            :valid(char) => expect bytes.decode_char(0) == (char, sequence.size)
            :broken(_) => expect bytes.decode_char(0) is none
          }
        }
      }
    }
  }
}

test "a sequence is called truncated exactly when it's the start of what the library writes" {
  var starts = Set<List<u8>>()
  for char in samples.all_chars() {
    text = "{char}"
    for size in 1..text.size { starts.add(copy text.bytes[..size]) }
  }

  // These are all the runs of a byte and up to two continuation bytes.
  var runs = List.filled_by(256, lead => List.filled(1, u8(lead)))
  for _ in 0..3 {
    for run in runs {
      sequence = decode(run, 0)
      expect (sequence.size == run.size and sequence.value is :broken(:truncated(_)))
        == starts.has(run)
    }

    runs = runs
      .filter(run => run.size < 3)
      .flat_map(run => List.filled_by(64, low => run + [u8(0x80 + low)]))
  }
}
