# Notes

## Rules that must always hold
1. Bytes are called valid exactly when they're valid UTF-8. An overlong form, an encoded surrogate
   or a value past U+10FFFF never passes.
2. A bad sequence never swallows the good character after it.
3. Every byte is in exactly one piece of each band.
4. Nothing in the file controls my terminal or knocks the bands out of line.
5. What lights up in the other two bands is exactly what shares bytes with my selection.
6. Jumping from oddity to oddity never skips one, and nothing broken or invisible goes unreported.
7. When the program doesn't know a character, it says so.
8. A word that mixes Latin, Greek, Cyrillic, Armenian or Cherokee letters always has an oddity,
   however long it is.
9. In a file of nothing but ASCII, the only oddities are controls other than LF, and a space that
   ends a line.
10. A file or standard input is shown whole and unchanged, or it's refused.
11. An unfinished sequence is called truncated exactly when more bytes could make it valid.
12. Two inputs are called identical exactly when they have the same bytes.
13. Outside the differences, both inputs have the same characters in the same order, even in a rough
    lineup, and `d` and `D` never skip a difference.
14. Each input of a comparison has the same pieces and oddities as when it's opened alone.
15. The line and the column that Enter prints are those of the character that the cursor was in.
16. What Enter prints is the same at any size of terminal, and is still there after the program has
    ended.
17. A skin tone that doesn't directly follow an emoji is always an oddity.
18. Up to 1 MiB, a rough lineup keeps unchanged lines together after an added or dropped block of
    any size, if none is repeated or moved. This is about whole lines between the common beginning
    and end, which never give way.

## Other rules
These are the rules that neither SPEC.md nor README.md gives.

### Inputs and exit codes
- /dev/fd/0 and /proc/self/fd/0 mean standard input, as `-` does. So does any name that leads to the
  socket or the terminal that's there, but not to a file that's there. If no name means standard
  input, it has to be the terminal.
- An input that's a terminal is refused before either input is read. On Linux, that goes for
  /dev/tty and a pseudo-terminal even if they aren't standard input.
- A refusal comes before the screen opens, as one line on standard error that names the input. It
  gives the limit on size, or says to pipe the text in or save it to a file.
- The exit code is 0 after `q` or Enter, 1 if an input or the terminal can't be used, 2 for a wrong
  command line and 130 after Ctrl-C. Giving no name, giving three, or naming standard input twice is
  a wrong command line.

### Code points and characters
- A bad sequence is a lead byte and the continuation bytes that it calls for, so `C0 AF` is one
  overlong slash and `ED A0 80` is one surrogate. It counts as one code point and one character.
- An unfinished sequence that isn't truncated, such as `F6` or `ED A0`, is labeled "invalid", and
  its sentence says that no valid character begins that way. A single byte also gets a hint of an
  encoding.
- A character takes the marks, joiners, skin tones and tags that follow it. A control or a format
  character takes none, except for a joiner (U+200C or U+200D) or a tag (U+E0020 to U+E007F), which
  takes them even when it begins the character.
- Joined emoji, a flag, a Korean syllable's parts and CR LF are one character each. A syllable takes
  one vowel and one final consonant, and a spare one begins a character. Indic conjuncts aren't
  joined, and the explanation warns of that.
- The Kirat Rai vowel signs U+16D67 and U+16D68 are grouped and reported as marks are, though
  Unicode files them as letters.

### Oddities
- Invisible characters are oddities even inside an emoji or a word of their own script.
- A mark is an oddity if it's alone, repeated in one character however it's spelled, or not of its
  letter's own script. That includes Arabic's vowel marks, to which Unicode gives no script.
  Whatever follows the 30th mark on a character is an oddity too.
- A stacking sign, such as Khmer's U+17D2, is an oddity unless it's between letters of its script.
- A Korean vowel or final consonant that begins a character is an oddity, with "no syllable to
  join". A final consonant that joins such a vowel isn't a second one.
- An emoji is a code point that Unicode calls Extended_Pictographic. A digit, a flag letter, U+FE0F
  and a skin tone aren't emoji, so a skin tone after one of them has "no emoji to color".
- A character that NFC would change is reported once, at the code point where it stops being in NFC.
- A word is a run of Latin, Greek, Cyrillic, Armenian and Cherokee letters. Marks and letters of no
  script neither end it nor count, and nor do the joiners, skin tones and tags that a letter takes
  as it does marks. Anything else ends it, a letter of any other script included.
- A letter that isn't in its word's own alphabet is out of place, even an ASCII one, and its
  sentence names both scripts. If it's odd for another reason too, it counts once, and that reason
  is the one that's given.
- A Greek or Cyrillic look-alike isn't called one among letters that are plainly in that script.
  Within 16 letters on each side, there must be no other script, and a letter that's no look-alike.
  Marks and letters of no script are passed over, as in a word, but a letter of any other script
  counts. Its sentence gives that reason, and doesn't say that it belongs.

### The screen and the keys
- Right-to-left letters, flag letters, skin tones, and marks after the second in one place get
  stand-ins, since terminals reorder, merge or drop them. A mark that has a column of its own is
  drawn, and can take two more. `<?>` is a code point with no known meaning, and `<HIDE>` is an
  invisible one that isn't in the table. Any character with no stand-in is sent to the terminal,
  which may leave its cell blank if it's too new.
- A line feed ends a row, so two lines can be compared one above the other. In a comparison, one in
  either input ends the row of both. A character that's wider than a row is split, with `…` at the
  break.
- A band's title gives the first and last position that's lit, if there's room beside its name.
- At 80 columns, the list of keys mentions Enter, with one input or two. On a narrow screen that
  list and the heading are cut short, and the file's name goes first.
- While the terminal is too small for the bands, it says so, and the cursor doesn't move. Enter
  still works.
- With one input, the cursor starts on the first character.

### What Enter prints
- The name is as it was given, and the sentence is the whole of the one that explains the cursor's
  place, with no oddity's number. `q` and Ctrl-C print nothing.
- A line ending belongs to the line that it ends.
- The line and paragraph separators get stand-ins, as controls do. Rule 4 wins here, though a search
  for a line with a stand-in won't find it. Right-to-left letters are printed as they are.

### Comparing
- Two characters match if they have the same bytes. The inputs' common beginning is always matched,
  and so is the common end of what's left. A difference is a run of edits with no match between
  them.
- In a difference, the two sides' characters are paired from the left, and so are the code points of
  each pair. Where one side has nothing to pair, it gets a gap. Each input's rows have its own
  positions, and a row that's all gap has that of the input's next piece.
- The cursor starts where `d` would land on the first difference from A, or at A's start if there's
  none. `d` and `D` pass over the difference that the cursor is in.
- From a difference, Tab goes to the first character of its other side. If that side is empty, it
  goes to the character after the gap, or else to the last one.
- If a page's turn would end on a row that's all gap, it stops short at the input's furthest row on
  the way, or else goes on to its next one.
- In a difference, the screen gives the line where it begins in each input, counted as Enter counts
  lines, and each side's first four code points. The code point under the cursor still gets its
  sentence, and an oddity its number. The list of keys gives way to a long sentence.
- A difference's cause is the first that fits all of it, in the order that README.md lists them.
  Several line endings in a row, as at a blank line, are a line ending too. A side with a bad
  sequence is never equal after NFC or NFKC.
- It's an encoding if one side's bytes, read as Latin-1 or as Windows-1252, spell the other side.
  The five bytes that Windows-1252 leaves out are read as in Latin-1, as browsers read them.
