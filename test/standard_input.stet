// Gives the built program real terminals and pipes as its standard input.
import io
import ./typist { expect_named_twice, expect_refusal, expect_screens }

fn main() {
  io.save("f.txt", "a\u{200b}b\n", durable: false)

  // Nothing is typed, and nothing is written to the FIFO, so these mustn't wait.
  expect_refusal("inspect -", "-", "pipe")
  expect_refusal("inspect /dev/stdin", "/dev/stdin", "pipe")
  expect_refusal("inspect f.txt -", "-", "pipe")
  expect_refusal("mkfifo idle; inspect idle -", "-", "pipe")

  io.save("long.txt", "a".repeat(5000) + "\u{200b}\n", durable: false)
  expect_screens("cat long.txt | inspect -", [("", "5,004 bytes"), ("n", "Oddity 1 of 1 ")])

  steps = [("", "6 bytes"), ("n", "Oddity 1 of 1 ")]
  expect_screens("ln -s /dev/stdin link; cat f.txt | inspect link", steps)
  expect_named_twice("cat f.txt | inspect - link")
  expect_screens("inspect - f.txt < f.txt", [("", "Identical")])
}
