# Troublesome String Inspector

Two strings look the same and won't compare equal. Save them to a file and open it here, to see its
bytes, its code points and its characters in three linked bands. Or save each to a file of its own,
and [compare them](#comparing-two-inputs).

    stet build
    printf 'caf\303\251\ncafe\314\201\342\200\213\300\257\n' > suspect.txt
    tmp/main suspect.txt

After `n`, the screen has these rows:

    ─ Bytes ─────────────────────────────────────────────────────────── at 9 to 11 ─
      0 │  63  │  61  │  66  │C3 A9 │  0A  │
      6 │  63  │  61  │  66  │  65  │CC 81 │E2 80 8B│  C0 AF  │  0A  │
    ─ Code points ────────────────────────────────────────────────────── at 8 to 9 ─
      0 │U+0063│U+0061│U+0066│U+00E9│U+000A│
      5 │U+0063│U+0061│U+0066│U+0065│U+0301│ U+200B │overlong │U+000A│
    ━ Characters ━━━━━━━━━━━━━━━━━━━━━━━━━━━━━━━━━━━━━━━━━━━━━━━━━━━━━━━━━━━━ at 8 ━
      0 │  c   │  a   │  f   │  é   │ <LF> │
      5 │  c   │  a   │  f   │      é      │ <ZWSP> │  <BAD>  │ <LF> │
    ─ Oddity 1 of 3 ────────────────────────────────────────────────────────────────
    With U+0301, this character isn't in its usual form (NFC), which is U+00E9. The
    two look the same, but are equal only after normalizing.

| Key | What it does |
|-|-|
| ← → | Step through the band |
| ↑ ↓ | Switch bands |
| n, p | Jump to the next or the previous oddity |
| PgUp, PgDn, Home, End | Move through a long file |
| Enter | Quit, and [leave the spot behind](#leaving-the-spot-behind) |
| q | Quit |

To pipe the text in, give `-` as the name, as in `pbpaste | tmp/main -`. /dev/stdin does the same,
and so does any other name that leads to that pipe.

You can't type or paste the text in, since a terminal cuts long lines and turns CR into LF, and the
program can't tell that it has. So standard input is refused if it's a terminal. Pipe the text in,
or save it to a file.

Oddities are yellow, bad sequences are red, and a label such as `<ZWSP>` stands in for a risky
character. Positions count from 0. It needs a UTF-8 terminal, and 40 by 16 is enough. It reads the
whole file first, and refuses one that's over 64 MiB. At that size it took up to 12 seconds, and
1.3 GB of memory for English text, or 2.6 GB for nothing but line feeds.

In a word that mixes Latin, Greek, Cyrillic, Armenian or Cherokee letters, it stops at each one that
doesn't belong. A word that's wholly in one alphabet is caught only by the table of look-alikes,
which is short and has no Armenian or Cherokee letters. Look-alikes from other scripts, such as
Coptic and Lisu, aren't caught, even in a Latin word.

## Leaving the spot behind
Enter quits as `q` does, and then prints two lines, as a compiler would:

    hosts.txt:2:5: U+0078 is the ASCII character x
    linux.org

The first has the input's name, the cursor's line and column, and the sentence that explains it.
Lines and columns count from 1, only LF ends a line, and a column is a character. The second is that
line's text without its LF or CR LF, to search for or to paste into a report. A long line keeps 60
characters on each side of the cursor's, with `…` where it was cut. In a comparison, both lines are
about the input that the cursor is in. With nothing but empty input, nothing is printed.

Invisible characters and tabs are printed as they are, so that a search finds them. But nothing may
control your terminal, so other controls, direction marks and bad sequences get their stand-ins,
such as `<ESC>`, `<RLO>` and `<BAD>`, in the name too. Standard output has to be the terminal.

## Comparing two inputs
Given two names, A and B, it shows where they differ, and why. Either one can be `-`.

    printf 'caf\303\251 1' > old.txt
    printf 'cafe\314\201 l' > new.txt
    tmp/main old.txt new.txt

The screen has these rows, among others:

    A old.txt                                   7 bytes, 6 code points, 6 characters
    B new.txt                                   8 bytes, 7 code points, 6 characters
    2 differences                                            0 oddities in A, 1 in B
    ─ Code points ────────────────────────────────────────────────────── in A at 3 ─
    A  0 │U+0063│U+0061│U+0066┣U+00E9╋░░░░░░┫U+0020┣U+0031┫
    B  0 │U+0063│U+0061│U+0066┣U+0065╋U+0301┫U+0020┣U+006C┫
    ─ Difference 1 of 2: equal after NFC ───────────────────────────────────────────
    A, line 1: U+00E9
    B, line 1: U+0065 U+0301

| Key | What it does |
|-|-|
| d, D | Jump to the next or the previous difference |
| Tab | Go to the same place in the other input |

The other keys work within the input that the cursor is in, which each band's title names. A
difference is bold and lies between `┣` and `┫`, and `░` fills the gap on its shorter side. Its
title names the cause if it's only in one input, a line ending, equal after NFC or NFKC, or read in
the wrong encoding (Latin-1 or Windows-1252). 80 by 24 is enough.

The lineup has the fewest edits, up to 2,000 edits and 1 MiB in each input. Past that limit it may
have more than it needs, and then the heading says "rough lineup". The common beginning and end
don't count toward the size, and a larger part between them is exact for fewer edits, down to 31 at
64 MiB.

A rough lineup goes by lines, so that an added or dropped block of any size doesn't bury what
follows it. Between the common beginning and end, it takes the whole lines, each with its LF, that
each input has there exactly once. It matches them all, and the common beginning and end of each
stretch that they leave. The rule stops in these places:
- It isn't used at all if any of those lines come in a different order, as after one was moved, or
  if either input has over 1 MiB between the common beginning and end. A long block can then still
  make unchanged lines look different.
- It doesn't go by a line that's repeated, has no LF, or is partly in the common beginning or end.
  If such a line has a change on each side of it in its stretch, it may be shown as different.

After about 100,000 edits, or sooner in a large file, a rough lineup stops searching. What's left of
each stretch, between its common beginning and end, is then one difference.

Comparing adds about ten seconds at most, which two piles of marks of 64 MiB each took. Other inputs
of that size added 2 to 4 seconds. Two of them took 3.2 GB of memory for English text, and 4.5 GB
when one was nothing but line feeds.

## What's proved
The proofs cover what the program works out. That each key asks for the right thing, and that the
answer is what's drawn or printed, is only tested. No proof says that the program can't crash.

**Reading**
- Each input is read with a limit of exactly 64 MiB, and what's opened is all that a successful read
  gave. The message for a larger input is only tested, and so is which input is A and which is B.
- Standard input is read only after the system has said that it isn't a terminal. Which names mean
  standard input is only tested, and so is the refusal.
- A sequence is called valid exactly when it's a character's UTF-8 as RFC 3629 defines it, and it's
  read as that character. So no overlong form or surrogate passes.
- A bad sequence is given the right fault, size and value. An unfinished one is truncated exactly
  when some character's UTF-8 begins with its bytes. The labels and the words are only tested.
- A good character always gets a code point of its own, whatever bytes are around it, and a bad
  sequence is never grouped with anything else.
- Every byte is in exactly one piece of each band.

**Oddities**
- These are oddities, whatever is around them: bad sequences, controls other than LF, U+FFFC and
  U+FFFD, and a fixed list of direction marks, unusual spaces, blanks and invisible characters. The
  list is `is_always_odd` in src/oddities.stet.
- So is any other character that the program finds to be invisible, unassigned or private. Finding
  that in Unicode's tables is only tested.
- So is a skin tone that doesn't directly follow an emoji. Which code points are emoji is only
  tested.
- A word that mixes alphabets has an oddity, however long it is: of any two of its letters that are
  in different alphabets, at least one is an oddity. A letter is out of place only if its word has a
  letter of the other alphabet that's named. Which code points are letters of which alphabet, and
  which end a word, is only tested.
- A word's own alphabet is the one with the most letters. A tie goes to Latin if Latin is in it, or
  else to the one that comes first. That the whole word is counted, and that letters of its own
  alphabet are never out of place, is only tested.
- A space before LF, CR or the end of the file is an oddity, and so is a letter that's out of place.
  No other printable ASCII is, and nor is LF. In a file of nothing but ASCII, the oddities are
  exactly those spaces and the controls other than LF.
- A jump lands on an oddity if there is one, and skips none, even when it goes around the end of the
  file. If the selection has an oddity in it, the explanation is about an oddity.

**Moving**
- A step moves by one piece until the band ends, and the cursor never leaves the file. Switching
  bands keeps the place, and going to an end selects the band's first or last piece.
- With one input, turning a page moves by the height that it's given, until the file ends, and
  passes over no row. That it's given the bands' real height is only tested.
- A piece is lit exactly when it shares a byte with the selection.

**Drawing**
- Text that's been made safe to draw has no control, no direction mark and nothing from Unicode's
  right-to-left blocks. That every character's cell and the name in the heading are made safe is
  only tested. So is that each code point appears, as itself or as the right stand-in.
- No row is wider than the width that it's wrapped to, and earlier widths make no difference. With
  one input, each code point has room for its bytes in hex. That the rows are wrapped to the
  screen's width is only tested.

**Leaving the spot**
- A character's line is one more than the number of LFs before it, and its column counts characters
  from the start of that line. That Enter reports the cursor's character is only tested.
- Text that's been made safe to print has no direction mark, and no control but tab. That Enter's
  two lines are safe throughout, and that the rest of the text is kept as it is, is only tested.

**Comparing**
- Two inputs are found identical exactly when they have the same bytes. The heading's words are only
  tested.
- Outside the differences, both inputs have the same characters in the same order, even in a rough
  lineup. Their common beginning is matched, no difference is empty, and there's a match between any
  two. That the differences are as small as they can be is only tested.
- A jump lands in the nearest difference that way, and skips none, even when it goes around the end.
  It lands on the first character, and changes input only if the cursor's side is empty.
- Tab changes input unless the other is empty. From a matched character, it goes to the same byte of
  an equal character. That this is the one lined up with the cursor is only tested, and so is where
  it goes from a difference.
- Jumping to a difference and Tab keep the band.
- Each input's pieces and oddities depend on its own bytes alone, so they're the same as when it's
  opened by itself.

## What's only tested
- The other oddities: look-alikes, misplaced marks, spare parts of Korean syllables, and what NFC or
  NFKC would change. Every look-alike is tried, every mark and Korean part on ASCII, and every
  character that has another spelling. Which code point is blamed for a spelling is tested on a
  sample of letters and marks.
- Exactly which letters are out of place, which is compared with a plain model. Every letter of the
  five alphabets is tried in a word of each other one, and every code point in the middle of a word.
- How characters are grouped, and the explanations. Every code point is tried by itself, to see that
  the program admits what it doesn't know.
- The keys, resizing, and all that reaches the screen: stand-ins, labels, colors, and each byte
  shown once. The lights and the titles are compared with a plain model.
- That a lineup has the fewest edits unless it's called rough, which is compared with the textbook
  table, and that it isn't called rough within the limit. The lines and the ends of stretches that a
  rough lineup has to match are compared with a plain model.
- A difference's cause, lines and code points, the gaps, that matched characters share their
  columns, and turning a page in a comparison.
- What Enter prints. The line, the column and the part of the line that's kept are compared with a
  plain model. It's tried at several sizes of terminal, and on a real one to see that it stays.
- That piped text opens as a file of the same bytes does, and that the keys work afterwards.
  Which names lead to standard input or to a terminal is tried with real links, pipes and terminals.
- That the bands stay in line, even if the terminal disagrees about a width. Every code point is
  checked, by itself, to be drawn as printable text that fits its cell.

Unicode has no property for a letter or a mark that's drawn as nothing, such as U+13441. Those are
listed by hand, and nothing checks that the list is complete.
