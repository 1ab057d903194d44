// Gives the built program real terminals and pipes as its standard input, under many names.
import file_details
import io
import ./typist { expect_named_twice, expect_refusal, expect_screens }

// Returns names that lead to descriptor 0, or to its copy in descriptor 3, by every kind of route.
fn make_names() -> List<Text> {
  file_details.make_symlink("/dev/stdin", "link")
  file_details.make_symlink("link", "chain")
  file_details.make_symlink("/dev", "devices")
  var names: List<Text> = ["-", "link", "./link", "chain", "/proc/self/fd/0", "/proc/self/fd/3"]
  for folder in ["/dev", "//dev/.", "/dev/../dev", "devices"] {
    for rest in ["stdin", "fd/0", "fd/3"] { names.push("{folder}/{rest}") }
  }

  names
}

fn main() {
  io.save("f.txt", "a\u{200b}b\n", durable: false)
  file_details.make_pipe("fifo", 0o600)
  steps = [("", "6 bytes"), ("n", "Oddity 1 of 1 ")]
  identical = [("", "Identical"), ("\t", " in B at 0 ")]
  for name in make_names() {
    io.save("name", name, durable: false)
    expect_screens("cat f.txt | inspect $(cat name) 3<&0", steps)
    expect_screens("cat f.txt | inspect f.txt $(cat name) 3<&0", identical)
    expect_named_twice("cat f.txt | inspect - $(cat name) 3<&0")
    expect_named_twice("cat f.txt | inspect $(cat name) link 3<&0")
    expect_refusal("inspect $(cat name) 3<&0", name, "pipe")
    expect_refusal("inspect f.txt $(cat name) 3<&0", name, "pipe")
  }

  // Nothing is written to the FIFO, so this mustn't wait for it.
  expect_refusal("inspect fifo -", "-", "pipe")

  // A terminal and a FIFO have names of their own, too.
  expect_refusal("inspect /dev/tty", "/dev/tty", "pipe")
  expect_refusal("inspect $(tty)", "/dev/", "pipe")
  expect_refusal("cat f.txt | inspect - /dev/stdout", "/dev/stdout", "pipe")
  expect_screens("cat f.txt > fifo & inspect fifo < fifo", steps)
  expect_named_twice("cat f.txt > fifo & inspect - fifo < fifo")

  // A file or a device can be read twice, and another pipe is another input.
  expect_screens("inspect - f.txt < f.txt", identical)
  expect_screens("inspect - /dev/null < /dev/null", [("", "Identical")])
  expect_screens("cat f.txt | (cat f.txt | inspect - /dev/fd/3) 3<&0", identical)

  io.save("long.txt", "a".repeat(5000) + "\u{200b}\n", durable: false)
  expect_screens("cat long.txt | inspect -", [("", "5,004 bytes"), ("n", "Oddity 1 of 1 ")])
}
