// Compares two inputs in the built program.
import io
import random
import ./typist { compare, expect_screens, expect_spot, expect_too_large }

fn main() {
  // Either input can be piped in, and the keys still work.
  compare("ab", "a\u{200b}b", [("", "only in B"), ("\t", " in A at 1 ━")])
  expect_screens("cat a.txt | inspect - b.txt", [("", "only in B"), ("\t", " in A at 1 ━")])
  expect_screens("cat a.txt | inspect b.txt -", [("", "only in A"), ("\t", " in B at 1 ━")])
  expect_spot(
    "cat a.txt | inspect b.txt -",
    [("\t", " in B at 1 ━")],
    ["-:1:2: U+0062 is the ASCII character b", "ab"],
  )

  var unix = "", mixed = ""
  for number in 1..=150_000 {
    unix.add("{number}\n")
    mixed.add(if number % 100 == 0 { "{number}\r\n" } else { "{number}\n" })
  }

  compare(unix, mixed, [
    ("", "1,500 differences   "),
    ("", "Difference 1 of 1500: a line ending"),
    ("D", "Difference 1500 of 1500: a line ending"),
    ("", "A, line 150000: U+000A"),
    ("", "B, line 150000: U+000D U+000A"),
  ])

  // This is the exact search at both of its limits, in text that matches however it's shifted.
  compare("a".repeat(1_048_576), ("a".repeat(523) + "b").repeat(2000) + "a".repeat(576), [
    ("", "2,000 differences   "),
  ])

  var rng = random.new(2)
  [a, b] = List.filled_by(2, _ => List.filled_by(8 * 1024 * 1024, _ => u8(rng.below(256)))) else {
    panic("there are two")
  }

  started = Clock.monotonic()
  compare(a, b, [("", "(rough lineup)"), ("\t", " in B at ")])
  if Clock.monotonic() - started > 20s { panic("two files of noise took too long to open") }

  // Each input has a limit of its own. A private-use code point is the quickest to judge.
  largest = "\u{f0000}".repeat(16_777_216)
  compare(largest, largest[4..] + "abcd", [
    ("", "Difference 1 of 1"),
    ("\t", " in B at 16777215 ━"),
  ])
  io.save("huge.txt", largest + "a", durable: false)
  expect_too_large("inspect a.txt huge.txt", "huge.txt")
  expect_too_large("yes | inspect a.txt /dev/stdin", "/dev/stdin")
}
