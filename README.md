# Troublesome String Inspector

Two strings look the same and won't compare equal. Save them to a file and open it here, to see its
bytes, its code points and its characters in three linked bands.

    stet build
    printf 'caf\303\251\ncafe\314\201\342\200\213\300\257\n' > suspect.txt
    tmp/main suspect.txt

After `n`, the screen has these rows:

    ─ Bytes ─────────────────────────────────────────────────────────── at 9 to 11 ─
      0 │  63  │  61  │  66  │C3 A9 │  0A  │
      6 │  63  │  61  │  66  │  65  │CC 81 │E2 80 8B│  C0 AF  │  0A  │
    ─ Code points ────────────────────────────────────────────────────── at 8 to 9 ─
      0 │U+0063│U+0061│U+0066│U+00E9│U+000A│
      5 │U+0063│U+0061│U+0066│U+0065│U+0301│ U+200B │overlong │U+000A│
    ━ Characters ━━━━━━━━━━━━━━━━━━━━━━━━━━━━━━━━━━━━━━━━━━━━━━━━━━━━━━━━━━━━ at 8 ━
      0 │  c   │  a   │  f   │  é   │ <LF> │
      5 │  c   │  a   │  f   │      é      │ <ZWSP> │  <BAD>  │ <LF> │
    ─ Oddity 1 of 3 ────────────────────────────────────────────────────────────────
    With U+0301, this character isn't in its usual form (NFC), which is U+00E9. The
    two look the same, but are equal only after normalizing.

| Key | What it does |
|-|-|
| ← → | Step through the band |
| ↑ ↓ | Switch bands |
| n, p | Jump to the next or the previous oddity |
| PgUp, PgDn, Home, End | Move through a long file |
| q | Quit |

To pipe the text in, give `-` or /dev/stdin as the name, as in `pbpaste | tmp/main -`.

Oddities are yellow, bad sequences are red, and a label such as `<ZWSP>` stands in for a risky
character. Positions count from 0. It needs a UTF-8 terminal, and 40 by 16 is enough. It reads the
whole file first, and refuses one that's over 64 MiB. At that size it took up to 12 seconds, and
1.3 GB of memory for English text, or 2.6 GB for nothing but line feeds.

In a word that mixes Latin, Greek, Cyrillic, Armenian or Cherokee letters, it stops at each one that
doesn't belong. A word that's wholly in one alphabet is caught only by the table of look-alikes,
which is short and has no Armenian or Cherokee letters.

## What's proved
Each proof is about calls that return. None says that the program can't panic: what a function
requires of its caller, and any index that isn't proved safe, is checked at run time.

**Reading**
- The input is read with a limit of exactly 64 MiB, and what's opened is all that a successful read
  gave. The message for a larger input is only tested.
- A sequence is called valid exactly when it's a character's UTF-8 as RFC 3629 defines it, and it's
  read as that character. So no overlong form or surrogate passes.
- A bad sequence is given the right fault, size and value. An unfinished one is truncated exactly
  when some character's UTF-8 begins with its bytes. The labels and the words are only tested.
- A good character always gets a code point of its own, whatever bytes are around it, and a bad
  sequence is never grouped with anything else.
- Every byte is in exactly one piece of each band.

**Oddities**
- Every bad sequence is an oddity. So is every control but LF, and each direction mark, unusual
  space, blank and other invisible character that `is_always_odd` lists in src/oddities.stet,
  whatever is around it, and so are U+FFFC and U+FFFD.
- So is any other character that the program finds to be invisible, unassigned or private. Finding
  that in Unicode's tables is only tested.
- A word that mixes alphabets has an oddity, however long it is: of any two of its letters that are
  in different alphabets, at least one is an oddity. A letter is out of place only if its word has a
  letter of the other alphabet that's named. Which code points are letters of which alphabet, and
  which end a word, is only tested.
- The alphabet that's chosen for a word has the most letters, and a tie goes to Latin, or else to
  the first. That the choice is made over the whole word, and spares its own letters, is only
  tested.
- Printable ASCII and LF are never oddities, except for a letter that's out of place, and a space
  before LF, CR or the end of the file, which always are. In a file of nothing but ASCII, the
  oddities are exactly those spaces and the controls other than LF.
- A jump lands on an oddity if there is one, and skips none, even when it goes around the end of the
  file. If a lit code point is an oddity, then an oddity is the one that's chosen to be explained.

**Moving**
- A step moves by one piece until the band ends, and the cursor never leaves the file. Switching
  bands keeps the place, and going to an end selects the band's first or last piece.
- Turning a page moves by the height that it's given, until the file ends, and passes over no row.
  That it's given the bands' real height is only tested.
- A piece is marked to be lit exactly when it shares a byte with the selection.

**Drawing**
- The text that's made for a character's cell or the file's name never has a control, a direction
  mark or a code point that Unicode keeps for right-to-left scripts. No printable ASCII is assigned
  a stand-in. The text has at least as many code points as it stands for.
- Whenever the rows are fitted to a width, they're the same as if they had been wrapped afresh, and
  no row's slots add up to more. A slot has room for its bytes in hex. That the rows are fitted to
  the screen's width is only tested.

## What's only tested
- The other oddities: look-alikes, misplaced marks, and what NFC or NFKC would change. Every
  look-alike is tried, every mark on ASCII, and every character that has another spelling. Which
  code point is blamed for a spelling is tested on a sample of letters and marks.
- Exactly which letters are out of place, which is compared with a plain model. Every letter of the
  five alphabets is tried in a word of each other one, and every code point in the middle of a word.
- How characters are grouped, and the explanations. Every code point is tried by itself, to see that
  the program admits what it doesn't know.
- The keys, resizing, and all that reaches the screen: stand-ins, labels, colors, and each byte
  shown once. The lights and the titles are compared with a plain model.
- That piped text opens as a file of the same bytes does, and that the keys work afterwards.
- That the bands stay in line, even if the terminal disagrees about a width. Every code point is
  checked, by itself, to be drawn as printable text that fits its cell.

Unicode has no property for a letter or a mark that's drawn as nothing, such as U+13441. Those are
listed by hand, and nothing checks that the list is complete.
