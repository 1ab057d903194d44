# Troublesome String Inspector

Two strings look the same and won't compare equal. This terminal program shows you why. It puts a
text's bytes, its code points and its characters in three linked bands, and it finds and explains
oddities such as invisible characters and broken UTF-8. It can also compare two texts.

## Inspecting a file
Build the program, save the text to a file, and open that:

    stet build
    printf 'caf\303\251\ncafe\314\201\342\200\213\300\257\n' > suspect.txt
    tmp/main suspect.txt

Press `n` to jump to the first oddity. The screen then has these rows:

    ─ Bytes ─────────────────────────────────────────────────────────── at 9 to 11 ─
      0 │  63  │  61  │  66  │C3 A9 │  0A  │
      6 │  63  │  61  │  66  │  65  │CC 81 │E2 80 8B│  C0 AF  │  0A  │
    ─ Code points ────────────────────────────────────────────────────── at 8 to 9 ─
      0 │U+0063│U+0061│U+0066│U+00E9│U+000A│
      5 │U+0063│U+0061│U+0066│U+0065│U+0301│ U+200B │overlong │U+000A│
    ━ Characters ━━━━━━━━━━━━━━━━━━━━━━━━━━━━━━━━━━━━━━━━━━━━━━━━━━━━━━━━━━━━ at 8 ━
      0 │  c   │  a   │  f   │  é   │ <LF> │
      5 │  c   │  a   │  f   │      é      │ <ZWSP> │  <BAD>  │ <LF> │
    ─ Oddity 1 of 3 ────────────────────────────────────────────────────────────────
    With U+0301, this character isn't in its usual form (NFC), which is U+00E9. The
    two look the same, but are equal only after normalizing.

What you select in one band lights up in the other two, and positions count from 0. Oddities are
yellow, bad sequences are red, and a label such as `<ZWSP>` stands in for a risky character.

| Key | What it does |
|-|-|
| ← → | Step through the band |
| ↑ ↓ | Switch bands, and keep the place |
| n, p | Jump to the next or the previous oddity, going around the ends of the file |
| PgUp, PgDn | Move by the rows that a band shows, or to that end of the file |
| Home, End | Go to the start or the end |
| Enter | Quit, and [leave the spot behind](#leaving-the-spot-behind) |
| q | Quit |

To pipe the text in, give `-` as the name. /dev/stdin does the same, and so does any other name that
leads to that pipe. The text is read to its end, and the keys then come from the terminal.

    cat suspect.txt | tmp/main -

These are the oddities:
- bad sequences, and U+FFFD and U+FFFC, which are signs of earlier damage
- controls other than LF, including tab and CR
- invisible characters, blanks, unusual spaces, and a space that ends a line
- unassigned and private-use code points
- look-alikes of ASCII, and whatever normalizing to NFC or NFKC would change
- misplaced marks, skin tones and parts of Korean syllables
- a letter that's out of place in a word that mixes Latin, Greek, Cyrillic, Armenian or Cherokee

## Leaving the spot behind
Enter quits as `q` does, and then prints two lines, as a compiler would. Open `suspect.txt` again,
press → twice and then Enter, and it prints:

    suspect.txt:1:3: U+0066 is the ASCII character f
    café

The first line has the input's name, the cursor's line and column, and the sentence that explains
that place. Lines and columns count from 1, only LF ends a line, and a column is a character in any
band. The second is that line's text without its LF or CR LF, to search for or to paste into a
report. A long line keeps 60 whole characters on each side of the cursor's, with `…` where it was
cut. In a comparison, both lines are about the input that the cursor is in. With nothing but empty
input, nothing is printed.

Invisible characters and tabs are printed as they are, so that a search finds them. But nothing may
control your terminal, so other controls, direction marks and bad sequences get their stand-ins,
such as `<ESC>`, `<RLO>` and `<BAD>`, in the name too.

## Comparing two inputs
Given two names, A and B, the program shows where they differ, and why, or else says "Identical".
Either name can be `-`.

    printf 'caf\303\251 1' > old.txt
    printf 'cafe\314\201 l' > new.txt
    tmp/main old.txt new.txt

The screen has these rows, among others:

    A old.txt                                   7 bytes, 6 code points, 6 characters
    B new.txt                                   8 bytes, 7 code points, 6 characters
    2 differences                                            0 oddities in A, 1 in B
    ─ Code points ────────────────────────────────────────────────────── in A at 3 ─
    A  0 │U+0063│U+0061│U+0066┣U+00E9╋░░░░░░┫U+0020┣U+0031┫
    B  0 │U+0063│U+0061│U+0066┣U+0065╋U+0301┫U+0020┣U+006C┫
    ─ Difference 1 of 2: equal after NFC ───────────────────────────────────────────
    A, line 1: U+00E9
    B, line 1: U+0065 U+0301

| Key | What it does |
|-|-|
| d, D | Jump to the next or the previous difference, going around the ends |
| Tab | Go to the same place in the other input |

The other keys work within the input that the cursor is in, which each band's title names.

The inputs are lined up with the fewest edits, where an edit adds, drops or replaces one character.
Each row of A is above its row of B, with matched characters in the same columns. A difference is
bold and lies between `┣` and `┫`, and `░` fills the gap on its shorter side. Its title names the
cause if it's only in one input, a line ending, equal after NFC, equal after NFKC, or read in the
wrong encoding (Latin-1 or Windows-1252).

## Limits
**The terminal.** It has to use UTF-8. A size of 40 by 16 is enough for one input, and 80 by 24 is
enough for two. Standard output has to be the terminal, so you can't redirect what Enter prints.

**Typed text.** You can't type or paste the text in, since a terminal cuts long lines and turns CR
into LF, and the program can't tell that it has. So an input that's a terminal is refused.

**Size.** Each input is read whole, and is refused if it's over 64 MiB (67,108,864 bytes), even from
a pipe or a device. Nothing is shown while it opens, and how long that takes depends on the text.
These were measured on one machine, and other text may take longer.

| 64 MiB of | Time to open | Memory |
|-|-|-|
| nothing but line feeds | 4 seconds | 2.8 GB |
| English | 6 seconds | 1.3 GB |
| Russian | 12 seconds | 0.8 GB |
| nothing but the look-alike U+0430 | 25 seconds | 1 GB |
| letters with 30 marks each | 70 to 90 seconds | 0.7 GB |

Comparing adds about ten seconds at most to the time that the two inputs take to open. Two English
texts of that size took 3.3 GB of memory, and English against line feeds took 4.7 GB. In a character
that has millions of marks, each key can take seconds.

**What isn't caught.** A word that's wholly in one alphabet is caught only by the table of
look-alikes, which is short and has no Armenian or Cherokee letters. Look-alikes from other scripts,
such as Coptic and Lisu, aren't caught, even in a Latin word. Two spellings that normalizing leaves
apart, such as Thai marks in another order, may have no oddity. Unicode has no property for a letter
or a mark that's drawn as nothing, such as U+13441, so those are listed by hand, and nothing checks
that the list is complete.

**Rough lineups.** A lineup has the fewest edits up to 2,000 edits and 1 MiB in each input. Past
that limit it may have more than it needs, and then the heading says "rough lineup". The common
beginning and end don't count toward the size, and a larger part between them is exact for fewer
edits, down to 31 at 64 MiB.

A rough lineup goes by lines, so that an added or dropped block of any size doesn't bury what
follows it. Between the common beginning and end, it takes the whole lines, each with its LF, that
each input has there exactly once. It matches them all, and the common beginning and end of each
stretch that they leave. The rule stops in these places:
- It isn't used at all if any of those lines come in a different order, as after one was moved, or
  if either input has over 1 MiB between the common beginning and end. A long block can then still
  make unchanged lines look different.
- It doesn't go by a line that's repeated, has no LF, or is partly in the common beginning or end.
  If such a line has a change on each side of it in its stretch, it may be shown as different.

After about 100,000 edits, or sooner in a large file, a rough lineup stops searching. What's left of
each stretch, between its common beginning and end, is then one difference.

## What's proved
`stet prove` proves each of these for every input. They're about what the program works out, and
none of them says that it can't crash.

**Reading**
- Each input is read with a limit of exactly 64 MiB, and what's opened is all that a successful read
  gave.
- Standard input is read only after the system has said that it isn't a terminal.
- A sequence is called valid exactly when it's a character's UTF-8 as RFC 3629 defines it, and it's
  read as that character. So no overlong form or surrogate passes.
- A bad sequence is given the right fault, size and value. An unfinished one is truncated exactly
  when some character's UTF-8 begins with its bytes.
- A good character always gets a code point of its own, whatever bytes are around it, and a bad
  sequence is never grouped with anything else.
- Every byte is in exactly one piece of each band.

**Oddities**
- These are oddities, whatever is around them: bad sequences, controls other than LF, U+FFFC and
  U+FFFD, and a fixed list of direction marks, unusual spaces, blanks and invisible characters. The
  list is `is_always_odd` in src/oddities.stet.
- Any other character that the program finds to be invisible, unassigned or private is an oddity.
- A skin tone is an oddity unless it directly follows what the program takes for an emoji.
- Of any two letters that the program finds to be in one word and in different alphabets, at least
  one is an oddity, however long the word is. A letter is out of place only if the program finds a
  letter of the other alphabet that's named in its word.
- Among the letters that are counted for a word, its own alphabet is the one that has the most. A
  tie goes to Latin if Latin is in it, or else to the one that comes first.
- A space before LF, CR or the end of the file is an oddity, and so is a letter that's out of place.
  No other printable ASCII is, and nor is LF. In a file of nothing but ASCII, the oddities are
  exactly those spaces and the controls other than LF.
- A jump lands on an oddity if there is one, and skips none, even when it goes around the end of the
  file. If the selection has an oddity in it, an oddity is what's chosen to be explained.

**Moving**
- A step moves by one piece until the band ends, and the cursor never leaves the file. Switching
  bands keeps the place, and going to an end selects the band's first or last piece.
- With one input, turning a page moves by the height that it's given, until the file ends, and
  passes over no row.
- A piece is chosen to be lit exactly when it shares a byte with the selection.

**Drawing**
- Text that's been made safe to draw has no control, no direction mark and nothing from Unicode's
  right-to-left blocks.
- No row is wider than the width that it's wrapped to, and earlier widths make no difference. With
  one input, each code point has room for its bytes in hex.

**Leaving the spot**
- A character's line is one more than the number of LFs before it, and its column counts characters
  from the start of that line.
- Text that's been made safe to print has no direction mark, and no control but tab.

**Comparing**
- Two inputs are found identical exactly when they have the same bytes.
- Outside the differences, both inputs have the same characters in the same order, even in a rough
  lineup. Their common beginning is matched, no difference is empty, and there's a match between any
  two.
- A jump lands in the nearest difference that way, and skips none, even when it goes around the end.
  It lands on the first character, and changes input only if the cursor's side is empty.
- Switching inputs, as Tab does, works unless the other is empty. From a matched character, it goes
  to the same byte of an equal character.
- Jumping to a difference and switching inputs keep the band.
- Each input's pieces and oddities depend on its own bytes alone, so they're the same as when it's
  opened by itself.

## What's only tested
`stet test --scripts` tests the rest, including that each key asks for the right thing, and that the
answer is what's drawn or printed.

**Reading**
- Real links, pipes and terminals are used to test which names mean standard input or a terminal.
- Tests check the refusals and their messages, and which input is A and which is B.
- Piped text is compared with a file of the same bytes, and the keys are tried afterwards.

**Characters and oddities**
- Every code point is tried, to test how characters are grouped, which are invisible, unassigned or
  private, and that the program admits what it doesn't know. Every emoji is tried with a skin tone.
- Look-alikes, misplaced marks, spare parts of Korean syllables, and what NFC or NFKC would change
  are only tested. Every look-alike is tried, every mark and Korean part on ASCII, and every
  character that has another spelling. Which code point is blamed for a spelling is tested on a
  sample of letters and marks.
- Which letters are out of place is compared with a plain model, which checks that the whole word is
  counted and that letters of its own alphabet pass. Every letter of the five alphabets is tried in
  a word of each other one, and every code point is tried to see whether it ends a word.
- The labels of bad sequences and the words of each explanation are checked on examples.

**The screen**
- The lights and the titles are compared with a plain model.
- Tests check the keys, resizing, the heading and the colors, that each byte is shown once, that the
  rows are wrapped to the screen's width, and that a page is the bands' real height.
- Tests check that each character's cell and the name in the heading are made safe, and that each
  code point appears as itself or as the right stand-in.
- Every code point is checked, by itself, to be drawn as printable text that fits its cell. An
  emulator shows that the bands stay in line, even if it disagrees about a width.

**Leaving the spot**
- The place that's reported for the cursor, and the part of its line that's kept, are compared with
  a plain model.
- Tests check that both lines are safe throughout, and that the rest of the text is kept as it is.
- Enter is tried at several sizes of terminal, and on a real one to see that its lines stay.

**Comparing**
- The number of edits is compared with the textbook table, to see that a lineup has the fewest
  unless it's called rough, and that it isn't called rough within the limit.
- The lines and the ends of stretches that a rough lineup has to match are compared with a plain
  model.
- Tests check a difference's cause, lines and code points, the gaps, and that matched characters
  share their columns.
- Tests check turning a page, that Tab goes to the very character that's lined up with the cursor,
  and where it goes from a difference.
