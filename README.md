# Troublesome String Inspector

Two strings look the same and won't compare equal. Save them to a file and open it here, to see its
bytes, its code points and its characters in three linked bands.

    stet build
    printf 'caf\303\251\ncafe\314\201\342\200\213\300\257\n' > suspect.txt
    tmp/main suspect.txt

After `n`, the screen has these rows:

    ─ Bytes ─────────────────────────────────────────────────────────── at 9 to 11 ─
      0 │  63  │  61  │  66  │C3 A9 │  0A  │
      6 │  63  │  61  │  66  │  65  │CC 81 │E2 80 8B│  C0 AF  │  0A  │
    ─ Code points ────────────────────────────────────────────────────── at 8 to 9 ─
      0 │U+0063│U+0061│U+0066│U+00E9│U+000A│
      5 │U+0063│U+0061│U+0066│U+0065│U+0301│ U+200B │overlong │U+000A│
    ━ Characters ━━━━━━━━━━━━━━━━━━━━━━━━━━━━━━━━━━━━━━━━━━━━━━━━━━━━━━━━━━━━ at 8 ━
      0 │  c   │  a   │  f   │  é   │ <LF> │
      5 │  c   │  a   │  f   │      é      │ <ZWSP> │  <BAD>  │ <LF> │
    ─ Oddity 1 of 3 ────────────────────────────────────────────────────────────────
    With U+0301, this character isn't in its usual form (NFC), which is U+00E9. The
    two look the same, but are equal only after normalizing.

| Key | What it does |
|-|-|
| ← → | Step through the band |
| ↑ ↓ | Switch bands |
| n, p | Jump to the next or the previous oddity |
| PgUp, PgDn, Home, End | Move through a long file |
| q | Quit |

Oddities are yellow, bad sequences are red, and a label such as `<ZWSP>` stands in for a risky
character. Positions count from 0. It needs a UTF-8 terminal, and 40 by 16 is enough. It reads the
whole file first: 50 MB took up to 5 seconds and 1.1 GB of memory.

## What's proved
- A sequence is called valid exactly when it's a character's UTF-8 as RFC 3629 defines it, and it's
  read as that character. So no overlong form or surrogate passes.
- A good character always gets a code point of its own, whatever bytes are around it, and a bad
  sequence is never grouped with anything else.
- Every byte is in exactly one piece of each band.
- A step moves by one piece until the band ends, and the cursor never leaves the file.
- A piece is marked to be lit exactly when it shares a byte with the selection.
- Every bad sequence is an oddity. A jump lands on an oddity if there is one, and skips none that
  lies ahead.
- Every control character and direction mark is assigned a stand-in, and no printable ASCII is.

## What's only tested
- Which fault a bad sequence has, which valid characters are oddities, how characters are grouped,
  the explanations, and a jump that goes around the end of the file.
- The keys, and all drawing: that stand-ins and lights reach the screen, that each byte is shown
  once, and that the bands stay in line, even if the terminal disagrees about a width. Every code
  point is checked, by itself, to be drawn as printable text that fits its cell.
