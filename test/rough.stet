// Tries rough lineups in the built program, at the largest size at which they go by lines.
import ./typist { compare }

fn main() {
  // A block is added that takes B to exactly 1 MiB, and the last line is changed.
  lines = List.filled_by(150_000, at => "{at + 1}\n").join("")
  block = "#".repeat(1_048_575 - lines.size) + "\n"
  compare(lines, block + lines.replace("150000", "150001"), [
    ("", "Difference 1 of 2: only in B"),
    ("d", "B, line 150001: U+0031"),
  ])

  // Each of these 500 stretches would take the exact search to its limit.
  var left = "", right = ""
  for number in 0..500 {
    left.add("{"a".repeat(2000)}\n{number}\n")
    right.add("{"b".repeat(2000)}\n{number}\n")
  }

  started = Clock.monotonic()
  compare(left, right, [("", "500 differences (rough lineup)")])
  if Clock.monotonic() - started > 10s { panic("many stretches took too long to line up") }
}
