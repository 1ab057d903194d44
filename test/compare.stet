// Compares two inputs in the built program.
import io
import random
import ./typist { expect_screens, expect_spot, expect_too_large }

fn compare(a: [u8], b: [u8], steps: [(Str, Str)]) {
  io.save("a.txt", a, durable: false)
  io.save("b.txt", b, durable: false)
  expect_screens("inspect a.txt b.txt", steps)
}

fn main() {
  // Either input can be piped in, and the keys still work.
  compare("ab", "a\u{200b}b", [("", "only in B"), ("\t", " in A at 1 ━")])
  expect_screens("cat a.txt | inspect - b.txt", [("", "only in B"), ("\t", " in A at 1 ━")])
  expect_screens("cat a.txt | inspect b.txt -", [("", "only in A"), ("\t", " in B at 1 ━")])
  expect_spot(
    "cat a.txt | inspect b.txt -",
    [("\t", " in B at 1 ━")],
    ["-:1:2: U+0062 is the ASCII character b", "ab"],
  )

  var unix = "", mixed = ""
  for number in 1..=150_000 {
    unix.add("{number}\n")
    mixed.add(if number % 100 == 0 { "{number}\r\n" } else { "{number}\n" })
  }

  compare(unix, mixed, [
    ("", "1,500 differences   "),
    ("", "Difference 1 of 1500: a line ending"),
    ("D", "Difference 1500 of 1500: a line ending"),
    ("", "A, line 150000: U+000A"),
    ("", "B, line 150000: U+000D U+000A"),
  ])

  // A block is added that takes B to exactly 1 MiB, and the last line is changed.
  block = "#".repeat(1_048_575 - unix.size) + "\n"
  compare(unix, block + unix.replace("150000", "150001"), [
    ("", "Difference 1 of 2: only in B"),
    ("d", "B, line 150001: U+0031"),
  ])

  // This is the exact search at both of its limits, in text that matches however it's shifted.
  compare("a".repeat(1_048_576), ("a".repeat(523) + "b").repeat(2000) + "a".repeat(576), [
    ("", "2,000 differences   "),
  ])

  var rng = random.new(2)
  [a, b] = List.filled_by(2, _ => List.filled_by(8 * 1024 * 1024, _ => u8(rng.below(256)))) else {
    panic("there are two")
  }

  started = Clock.monotonic()
  compare(a, b, [("", "(rough lineup)"), ("\t", " in B at ")])
  if Clock.monotonic() - started > 20s { panic("two files of noise took too long to open") }

  // Each of these 500 stretches would take the exact search to its limit.
  var left = "", right = ""
  for number in 0..500 {
    left.add("{"a".repeat(2000)}\n{number}\n")
    right.add("{"b".repeat(2000)}\n{number}\n")
  }

  restarted = Clock.monotonic()
  compare(left, right, [("", "500 differences (rough lineup)")])
  if Clock.monotonic() - restarted > 10s { panic("many stretches took too long to line up") }

  // Each input has a limit of its own. A private-use code point is the quickest to judge.
  largest = "\u{f0000}".repeat(16_777_216)
  compare(largest, largest[4..] + "abcd", [
    ("", "Difference 1 of 1"),
    ("\t", " in B at 16777215 ━"),
  ])
  io.save("huge.txt", largest + "a", durable: false)
  expect_too_large("inspect a.txt huge.txt", "huge.txt")
  expect_too_large("yes | inspect a.txt /dev/stdin", "/dev/stdin")
}
