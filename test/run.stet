// Opens one input at a time in the built program.
import io
import random
import ./typist { expect_screens, expect_spot, expect_too_large }

// Opens a file that holds `contents`.
fn inspect(contents: [u8], steps: [(Str, Str)]) {
  io.save("suspect.txt", contents, durable: false)
  expect_screens("inspect suspect.txt", steps)
}

fn main() {
  inspect("pay\u{200b}pal", [("", "9 bytes"), ("n", "zero-width space")])

  // The same bytes come through a pipe or from a file, and the keys still come from the terminal.
  io.save("piped.txt", [0x61, 0xe2, 0x80, 0x8b], durable: false)
  steps = [("", "4 bytes, 2 code points, 2 characters"), ("n", "zero-width space")]
  expect_screens("cat piped.txt | inspect /dev/stdin", steps)
  expect_screens("cat piped.txt | inspect -", steps)
  expect_screens("inspect /dev/stdin < piped.txt", steps)
  expect_screens("inspect - < piped.txt", steps)
  expect_screens("true | inspect -", [("", "The file is empty.")])

  // The spot is still on the terminal afterwards, below what was there before.
  io.save("lines.txt", "x\n".repeat(999_999) + "\u{fb01}", durable: false)
  expect_spot(
    "echo before; cat lines.txt | inspect - 2>log && echo after",
    [("n", "Oddity 1 of 1")],
    [
      "before",
      "-:1000000:1: U+FB01 is a variant of \"fi\" (U+0066 U+0069), and equals it only aft",
      "er normalizing to NFKC.",
      "\u{fb01}",
      "after",
    ],
  )

  // Ten megabytes of noise, which ends in the middle of a character.
  var rng = random.new(1)
  noise = List.filled_by(10_000_000, _ => u8(rng.below(256)))
  inspect(concat([noise, [0xe2, 0x82]]), [
    ("\x1b[F", "E2 82 is a truncated sequence: it should have 3 bytes, but the file ends"),
  ])

  // One endless character and one endless word would each hang a quadratic rule.
  inspect("a" + "\u{301}\u{323}".repeat(500_000), [
    ("\x1b[F", "<MARK><MARK>"),
    ("n", "Oddity 1 of"),
  ])
  inspect("\u{915}" + "\u{902}\u{947}".repeat(500_000), [("p", "Oddity 999998 of 999998")])
  inspect("\u{430}".repeat(1_000_000), [("p", "Oddity 1000000 of 1000000")])

  // The word's alphabet is decided by a single letter.
  inspect("z".repeat(1_000_000) + "ж".repeat(999_999), [
    ("n", "Oddity 1 of 999999"),
    ("", " at 1000000 ━"),
  ])

  // The largest file opens, down to its last byte, and one byte more is refused. A private-use
  // code point is the quickest to judge.
  largest = "\u{f0000}".repeat(16_777_216)
  io.save("f", largest, durable: false)
  expect_spot(
    "inspect f 2>log",
    [("", "67,108,864 bytes"), ("\x1b[F", " at 67108860 to 67108863 ")],
    [
      "f:1:16777216: U+F0000 is beyond what this program knows: it's for private use, s",
      "o its look depends on the font.",
      "…" + "\u{f0000}".repeat(61),
    ],
  )
  io.save("huge.txt", largest + "a", durable: false)
  expect_too_large("inspect huge.txt", "huge.txt")
  expect_too_large("inspect /dev/zero", "/dev/zero")
  expect_too_large("inspect /dev/stdin < huge.txt", "/dev/stdin")
  expect_too_large("cat huge.txt | inspect /dev/stdin", "/dev/stdin")
  expect_too_large("yes | inspect -", "-")
  expect_too_large("yes | inspect /dev/fd/3 3<&0 </dev/tty", "/dev/fd/3")
}
