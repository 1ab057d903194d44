# Reviews

## 2027-01-06, at 09fc159: no bug found
These were tried on the built program, in a pseudo-terminal or in tmux.

- **Enter:** 1,500 generated files agreed with a separate model of the line, the column and the
  60-character cut. They had CR LF, emoji, marks, controls and bad sequences, and the cursor was in
  every band. I also tried keys right before and after it, terminals from 1 by 1 to 500 by 200,
  resizing, Ctrl-Z and SIGTERM.
- **Keys:** 1,500 runs of 50 random keys, on one or two inputs of mixed noise, gave no panic.
- **Inputs:** names with controls or bad bytes, links, folders, FIFOs, `<(…)`, /proc, a slow pipe, a
  closed standard input, the program piped into itself, and a file replaced while it's open.
- **Comparing:** each cause, empty inputs, UTF-16, and both sides of the limit of 2,000 edits.
- **Size:** 64 MiB in eight scripts, one byte more, and two inputs of 64 MiB.

### For the owner to decide
README.md or NOTES.md allows each of these, or leaves it open, but a user could be hurt by it.

1. **One added block can bury the real differences.** A has 5,000 short lines, each of them
   `"%d: %x\n" % (i, i * 2654435761 % 2**32)` in Python. B is the same, with a line of 2,500 `#`
   before it and its last digit changed. That's two differences, but the heading says "15,465
   differences (rough lineup)", and lines that are in both inputs are shown as different. With 1,900
   `#` it says 2. Adding 60 lines of prose and one typo to another file gave 33,556.
2. **What Enter prints can't be captured.** `inspect f.txt > out` exits with 1, and so does
   `inspect f.txt | cat`. The ticket wants the lines on standard output, to search for and to
   paste, but an invisible character then survives only if the terminal keeps it when it's copied.
3. **A printed line isn't always the file's text.** This is the open question in NOTES.md. A line
   with an escape prints `<ESC>`, so a search won't find it, and it can't be told from a line that
   has those five characters. Every bad sequence prints as the same `<BAD>`.
4. **Enter is lost if it's typed while the file loads.** With a 32 MB file, I typed `n` and Enter
   before the screen opened. It jumped to the oddity, and stayed open. An early `q` does quit.
5. **Standard input under another name looks empty.** After `ln -s /dev/stdin link`,
   `cat f.txt | inspect - link` shows B as 0 bytes, with one difference, "only in A". With
   /dev/stdin in place of `link`, NOTES.md has it refused as a wrong command line.
6. **Opening can take longer than README.md's 12 seconds,** with nothing on the screen. At 64 MiB,
   English took 6 s, Russian 14 s, Hebrew with its points 18 s, nothing but Cyrillic look-alikes
   31 s, and letters with 30 random marks each 90 s.
7. **A common wrong encoding isn't named.** `£5` against `Â£5` is called "only in B", since the `£`
   matches. The same goes for any character from U+00A0 to U+00BF, such as `°` or a no-break space.
