# Notes

## Open questions
- Rule 18 asks for a little more than the rule for rough lineups gives. If the line after a dropped
  block begins as the block did, the common beginning takes part of it, so it isn't a whole line
  there. If the next line has changed too, the rest of it may be matched in pieces within the block,
  as in an exact lineup. The same goes for a line whose LF is in the common end. Should such a line
  be kept together, even though the common beginning or end would then have to give way?

## Rules that must always hold
1. Bytes are called valid exactly when they're valid UTF-8. An overlong form, an encoded surrogate
   or a value past U+10FFFF never passes.
2. A bad sequence never swallows the good character after it.
3. Every byte is in exactly one piece of each band.
4. Nothing in the file controls my terminal or knocks the bands out of line.
5. What lights up in the other two bands is exactly what shares bytes with my selection.
6. Jumping from oddity to oddity never skips one, and nothing broken or invisible goes unreported.
7. When the program doesn't know a character, it says so.
8. A word that mixes Latin, Greek, Cyrillic, Armenian or Cherokee letters always has an oddity,
   however long it is.
9. In a file of nothing but ASCII, the only oddities are controls other than LF, and a space that
   ends a line.
10. Part of a file is never shown as if it were the whole.
11. An unfinished sequence is called truncated exactly when more bytes could make it valid.
12. Two inputs are called identical exactly when they have the same bytes.
13. Outside the differences, both inputs have the same characters in the same order, even in a rough
    lineup, and `d` and `D` never skip a difference.
14. Each input of a comparison has the same pieces and oddities as when it's opened alone.
15. The line and the column that Enter prints are those of the character that the cursor was in.
16. What Enter prints is the same at any size of terminal, and is still there after the program has
    ended.
17. Standard input is shown whole and unchanged, or it's refused.
18. Up to 1 MiB, a rough lineup keeps unchanged lines together after an added or dropped block of
    any size, if none is repeated or moved. This is about whole lines between the common beginning
    and end.
19. A skin tone that doesn't directly follow an emoji is always an oddity.

## Other rules
- A bad sequence is a lead byte and the continuation bytes that it calls for, so `C0 AF` is one
  overlong slash and `ED A0 80` is one surrogate. It counts as one code point and one character.
- An unfinished sequence that isn't truncated, such as `F6` or `ED A0`, is labeled "invalid", and
  its sentence says that no valid character begins that way. A single byte keeps its hint of an
  encoding.
- These are oddities: bad sequences; controls other than LF, including tab and CR; invisible
  characters, even inside an emoji or a word of their own script; blanks, unusual spaces, and a
  space that ends a line; unassigned and private-use code points; U+FFFD and U+FFFC; the look-alikes
  of ASCII in the table; whatever NFC or NFKC would change; a mark that's alone, repeated in one
  character however it's spelled, or not of its letter's own script; a stacking sign that isn't
  between letters; whatever follows the 30th mark on a character; and a letter that's out of place.
- A word is a run of Latin, Greek, Cyrillic, Armenian and Cherokee letters, of any length. Marks and
  letters of no script neither end it nor count, and nor do the joiners, skin tones and tags that a
  letter takes as it does marks. Anything else ends it, a letter of any other script included.
- A word's own script has the most letters in it. A tie goes to Latin if Latin is in the tie, and
  otherwise to the tied script that comes first. Each letter of another script is out of place, even
  an ASCII one, and its sentence names both scripts. If it's odd for another reason too, it counts
  once, and that reason is the one that's given.
- A stacking sign, such as Khmer's U+17D2, is no oddity between letters of its script.
- A character that NFC would change is reported once, at the code point where it stops being in NFC.
- A Greek or Cyrillic look-alike isn't called one among letters that are plainly in that script.
  Within 16 letters on each side, there must be no other script, and a letter that's no look-alike.
  Marks and letters of no script are passed over here too, but a letter of any other script counts.
  Its sentence gives that reason, and doesn't say that it belongs.
- A character takes the marks, joiners, skin tones and tags that follow it, unless it's a control or
  a format character. Joined emoji, a flag, a Korean syllable's parts and CR LF are one each. A
  syllable takes one vowel and one final consonant, and a spare one begins a character. Indic
  conjuncts aren't joined, and the explanation warns of that.
- A Korean vowel or final consonant that begins a character is an oddity, with "no syllable to
  join". A final consonant that joins such a vowel isn't a second one.
- An emoji is a code point that Unicode calls Extended_Pictographic. A digit, a flag letter, U+FE0F
  and a skin tone aren't emoji, so a skin tone after one of them has "no emoji to color".
- Right-to-left letters, flag letters, skin tones, and marks after the second in one place get
  stand-ins, since terminals reorder, merge or drop them. A mark that has a column of its own is
  drawn, and can take two more. `<?>` is a code point with no known meaning, and `<HIDE>` is an
  invisible one that isn't in the table.
- Any other character is sent to the terminal, which may leave its cell blank if it's too new.
- The Kirat Rai vowel signs U+16D67 and U+16D68 are grouped and reported as marks are, though
  Unicode files them as letters.
- Arabic's vowel marks are oddities, since Unicode gives them no script of their own.
- On a narrow screen the heading and the list of keys are cut short, and the file's name goes first.
- The cursor starts on the first character. Switching bands keeps the place.
- A band's title gives the first and last position that's lit, if there's room beside its name.
- PgUp and PgDn move by the rows that a band shows, or to that end of the file.
- After the last oddity, `n` goes to the first, and `p` does the reverse.
- A line feed ends a row, so two lines can be compared one above the other. A character that's wider
  than a row is split, with `…` at the break.
- While the terminal is too small for the bands, it says so, and the cursor doesn't move.
- The names `-`, /dev/stdin, /dev/fd/0 and /proc/self/fd/0 all mean standard input. So does any name
  that leads to the pipe, the socket or the terminal that's there, but not to a file that's there.
  It's read to its end and opens as a file of the same bytes would, and the keys then come from the
  terminal. With any other name, standard input has to be the terminal. Giving no name, giving
  three, or naming standard input twice is a wrong command line.
- An input that's a terminal is refused before either input is read, with exit code 1 and one line
  on standard error that says to pipe the text in or save it to a file. On Linux, that goes for
  /dev/tty and a pseudo-terminal even if they aren't standard input.
- An input over 64 MiB (67,108,864 bytes) is refused before the screen opens, even from a pipe or a
  device, with exit code 1 and one line on standard error that names the input and the limit.
- The exit code is 0 after `q` or Enter, 1 if an input or the terminal can't be used, 2 for a wrong
  command line and 130 after Ctrl-C. Standard output has to be the terminal.

## Other rules for Enter
- Enter quits, even while the terminal is too small, and then prints two lines about the input that
  the cursor is in. If there's nothing but empty input, it prints nothing, as `q` and Ctrl-C do.
- The first is `NAME:LINE:COLUMN: SENTENCE`. The name is as it was given, and the sentence is the
  whole of the one that explains the cursor's place, with no oddity's number.
- Lines count from 1, and only LF ends one. The column counts characters from 1, in any band. A line
  ending belongs to the line that it ends.
- The second is the line's text, without its LF or CR LF. It keeps the cursor's character and at
  most 60 on each side, each of them whole, with `…` at each end where some text was left out.
- In both, the name included, these get their stand-ins: controls other than tab, the line and
  paragraph separators, direction marks and bad sequences. Rule 4 wins here, though a search for
  such a line won't find it. All else is printed as it is, even what's invisible or runs right to
  left.
- At 80 columns, the list of keys mentions Enter, with one input or two.

## Other rules for comparing
- Given two names, A and B, each is read with its own limit. The heading gives each one's name,
  counts and number of oddities, and says "Identical" or how many differences there are.
- Two characters match if they have the same bytes. The inputs are lined up with the fewest edits,
  where an edit adds, drops or replaces one character. Their common beginning is always matched, and
  so is the common end of what's left. A difference is a run of edits with no match between them.
- Beyond 2,000 edits, or 1 MiB in either input, the lineup may have more edits than it needs, and
  then the heading calls it rough. Comparing never adds more than about ten seconds.
- A rough lineup of up to 1 MiB in each input takes the whole lines, each with its LF, that each
  input has exactly once between the common beginning and end. If they come in the same order in
  both, they're all matched, and so are the common beginning and end of each stretch that they
  leave.
- In each band, each row of A is directly above its row of B, with its own positions, and matched
  characters are in the same columns. A line feed in either input ends the row of both.
- In a difference, the two sides' characters are paired from the left, and so are the code points of
  each pair. Where one side has nothing to pair, it gets a gap. A row that's all gap has the
  position of that input's next piece.
- The cursor is in one input, and the keys and lights of a single file work within it. If a page's
  turn would end on a row that's all gap, it stops short at the input's furthest row on the way, or
  else goes on to its next one.
- `d` and `D` go to the next and the previous difference, passing over the one that the cursor is
  in, and go around the ends. They land on the difference's first character in the cursor's input,
  or in the other input if this side is empty.
- Tab goes to the other input: to the same byte of the matched character, or to the first character
  of that side of the difference. If that side is empty, it goes to the character after the gap, or
  else to the last one. If the other input is empty, it does nothing.
- `d`, `D` and Tab keep the band. The cursor starts where `d` would land on the first difference
  from A, or at A's start if there's none.
- In a difference, the screen gives its number, the line where it begins in each input, each side's
  first four code points, and the first cause that fits all of it: only in A or only in B, a line
  ending, equal after NFC, equal after NFKC, or an encoding. The code point under the cursor still
  gets its sentence, and an oddity its number. The list of keys gives way to a long sentence.
- Lines are counted from 1, and only LF ends one.
- Several line endings in a row, as at a blank line, are a line ending too.
- A side with a bad sequence is never equal after NFC or NFKC.
- It's an encoding if one side's bytes, read as Latin-1 or as Windows-1252, spell the other side.
  The five bytes that Windows-1252 leaves out are read as in Latin-1, as browsers read them.
