# Reviews

## 2027-01-06, at 09fc159: no bug found
These were tried on the built program, in a pseudo-terminal or in tmux.

- **Enter:** 1,500 generated files agreed with a separate model of the line, the column and the
  60-character cut. They had CR LF, emoji, marks, controls and bad sequences, and the cursor was in
  every band. I also tried keys right before and after it, terminals from 1 by 1 to 500 by 200,
  resizing, Ctrl-Z and SIGTERM.
- **Keys:** 1,500 runs of 50 random keys, on one or two inputs of mixed noise, gave no panic.
- **Inputs:** names with controls or bad bytes, links, folders, FIFOs, `<(…)`, /proc, a slow pipe, a
  closed standard input, the program piped into itself, and a file replaced while it's open.
- **Comparing:** each cause, empty inputs, UTF-16, and both sides of the limit of 2,000 edits.
- **Size:** 64 MiB in eight scripts, one byte more, and two inputs of 64 MiB.

### For the owner to decide
README.md or NOTES.md allows each of these, or leaves it open, but a user could be hurt by it.

1. **One added block can bury the real differences.** A has 5,000 short lines, each of them
   `"%d: %x\n" % (i, i * 2654435761 % 2**32)` in Python. B is the same, with a line of 2,500 `#`
   before it and its last digit changed. That's two differences, but the heading says "15,465
   differences (rough lineup)", and lines that are in both inputs are shown as different. With 1,900
   `#` it says 2. Adding 60 lines of prose and one typo to another file gave 33,556.
2. **What Enter prints can't be captured.** `inspect f.txt > out` exits with 1, and so does
   `inspect f.txt | cat`. The ticket wants the lines on standard output, to search for and to
   paste, but an invisible character then survives only if the terminal keeps it when it's copied.
3. **A printed line isn't always the file's text.** This is the open question in NOTES.md. A line
   with an escape prints `<ESC>`, so a search won't find it, and it can't be told from a line that
   has those five characters. Every bad sequence prints as the same `<BAD>`.
4. **Enter is lost if it's typed while the file loads.** With a 32 MB file, I typed `n` and Enter
   before the screen opened. It jumped to the oddity, and stayed open. An early `q` does quit.
5. **Standard input under another name looks empty.** After `ln -s /dev/stdin link`,
   `cat f.txt | inspect - link` shows B as 0 bytes, with one difference, "only in A". With
   /dev/stdin in place of `link`, NOTES.md has it refused as a wrong command line.
6. **Opening can take longer than README.md's 12 seconds,** with nothing on the screen. At 64 MiB,
   English took 6 s, Russian 14 s, Hebrew with its points 18 s, nothing but Cyrillic look-alikes
   31 s, and letters with 30 random marks each 90 s.
7. **A common wrong encoding isn't named.** `£5` against `Â£5` is called "only in B", since the `£`
   matches. The same goes for any character from U+00A0 to U+00BF, such as `°` or a no-break space.

## 2027-01-06, at de08dda: no bug found
The review above looked mostly at Enter and at the inputs, so this one read what the built program
draws. The seven items above weren't tried again.

- **The bands:** 600 runs of 40 keys and resizes, on one input or two. Each screen was checked for
  its bytes, labels, glyphs, row positions, columns and lights.
- **A real terminal:** 45,584 characters and marks, many too new for tmux 3.3a, stayed in line there.
- **Sentences:** every assigned code point past ASCII got a whole sentence at 40 by 16. Han
  ideographs and Korean syllables were only sampled.
- **Spellings:** ICU's NFC or NFKC changes 25,577 of 60,000 generated strings of related letters and
  marks. Each of those had an oddity.
- **Comparing:** 307 generated pairs had the fewest edits, and the right lines. `d` and `D` visited
  every difference in order, Tab found the lined-up character, and paging reached both ends.
  Repetitive text, random bytes and 100,000 differences each added about a second at most.
- **Surroundings:** `--` and names like options, other values of TERM, NO_COLOR, other terminals'
  keys, a paste, a hang-up, `bg` and `fg`, and a socket or a non-blocking pipe as standard input.

### For the owner to decide
README.md or NOTES.md allows each of these, or leaves it open, but a user could be hurt by it.

1. **A forged word can get "No oddities found", and even be vouched for.** `РАУРАӀ.COM` begins with
   six Cyrillic letters (U+0420 U+0410 U+0423 U+0420 U+0410 U+04C0). Two of them aren't in the
   table, so they clear the other four: "It looks like the ASCII P, but belongs in this word."
   These have no oddity either: `gⲟⲟgle` (Coptic U+2C9F), `ꓮpple` (Lisu U+A4EE), `pɑypal` (U+0251)
   and `ᎪᏢᏢᏞᎬ.com` (Cherokee).
2. **Text that's pasted into `inspect -` can be cut or changed with no warning.** With the terminal
   as standard input, I typed 5,000 `a`, U+200B, LF and Ctrl-D. It showed 4,096 bytes and "No
   oddities found". A CR arrives as LF, too. The terminal does both, as it would to `cat`, but rule
   10 says that a part is never shown as the whole.
3. **A later difference can take away an earlier one's cause.** `Wait…. ok` (with U+2026) against
   `Wait.... ok` is one difference, "equal after NFKC". Against `Wait.... OK`, the ellipsis becomes
   two differences, one with no cause and one "only in B". Both lineups have the fewest edits.
   Likewise `a` LF CR LF LF `b` against `a` CR LF LF CR LF `b` begins with "only in B", though only
   the line endings differ.
4. **Two spellings that NFC leaves apart have no oddity.** Thai U+0E17 U+0E35 U+0E48 and U+0E17
   U+0E48 U+0E35 differ only in the order of their marks. Hindi U+0906 can be typed as U+0905
   U+093E. All four get "No oddities found".
5. **Some format characters take marks, though NOTES.md says that they don't.** A joiner or a tag
   that begins a character does. In U+200D U+0301 `x`, Enter puts the `x` in column 2, and with
   U+200B in place of U+200D, in column 3. Unicode groups the first as the program does, so it may
   be the note that should change.
6. **In a huge pile of marks, each key takes seconds.** With `e` and then U+0301 U+0323 repeated to
   64 MiB, Up, Down and `n` took 6 s each. At 1 MiB they took 0.08 s.
