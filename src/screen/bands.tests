import codec
import unicode
import ../testing/keyboard { down, end, left, page_down, right, tab, up }
import ../testing/samples { Change, Fragment }
import ../testing/screens { band_rows, columns_where, compared, inspected }

// Only a comparison has heavy dividers.
fn divider_columns(row: Str) -> List<Int> { columns_where(row, char => char is '│' | '…') }

test "the bands show the same text in the same columns" {
  frame = inspected(concat(["e\u{301}\u{200b}", [0xe2, 0x82], "漢\n\u{1f600}"]))
  expect frame.text().starts_with("suspect.txt")
  expect frame.text().contains("16 bytes, 7 code points, 6 characters")
  expect band_rows(frame) == [
    ["  0 │  65  │CC 81 │E2 80 8B│  E2 82  │E6 BC A2│  0A  │", " 12 │F0 9F 98 80│"],
    ["  0 │U+0065│U+0301│ U+200B │truncated│ U+6F22 │U+000A│", "  6 │  U+1F600  │"],
    ["  0 │      e\u{301}      │ <ZWSP> │  <BAD>  │   漢   │ <LF> │", "  5 │    😀     │"],
  ]
}

test "each fault has its own label, and its own explanation" {
  faults: List<(List<u8>, Text, Text)> = [
    ([0x80], "stray", "80 is a stray continuation byte"),
    ([0xf8], "invalid", "F8 is a byte that never appears"),
    ([0xf0, 0x9f], "truncated", "F0 9F is a truncated sequence: it should have 4 bytes"),
    ([0xe0, 0x80, 0xaf], "overlong", "E0 80 AF is an overlong form of U+002F"),
    ([0xed, 0xa0, 0x80], "surrogate", "ED A0 80 encodes the surrogate U+D800"),
    ([0xf4, 0x90, 0x80, 0x80], "too large", "F4 90 80 80 spells U+110000"),
  ]
  for (bytes, label, said) in faults {
    frame = inspected(bytes)
    expect band_rows(frame)[1].map(row => row.split_text("│").list()[1].trim()) == [label]
    expect frame.text().contains(said)
  }
}

// Returns the label of the first code point, and all that's on the screen as one line.
fn first_label(bytes: [u8]) -> (Text, Text) {
  frame = inspected(bytes)
  (band_rows(frame)[1][0].split_text("│").list()[1].trim(), frame.text().words().list().join(" "))
}

fn from_hex(hex: Str) -> List<u8> { codec.from_hex(hex.replace(" ", "")) else panic("it's hex") }

test "an unfinished sequence that nothing could make valid is invalid, and not truncated" {
  hex = each("C0", "C1", "F5", "F6", "F5 80", "E0 9F", "ED A0", "F0 8F", "F0 80 80", "F4 90")
  after = each("", "A")
  (label, screen) = first_label(concat([from_hex(hex), after]))
  expect label == "invalid" and not screen.contains("truncated")
  expect screen.contains("Oddity 1 of 1 ") and screen.contains(" {1 + after.size} code point")
  expect screen.contains("{hex} is invalid: no valid character begins with ")
}

test "an unfinished sequence that more bytes could make valid is truncated" {
  hex = each("C2", "E0", "E0 A0", "ED", "ED 9F", "F0 90", "F4", "F4 8F BF")
  (label, screen) = first_label(concat([from_hex(hex), each("", "A")]))
  expect label == "truncated" and screen.contains("{hex} is a truncated sequence")
}

test "a finished sequence is named by its value, even if it was hopeless from the start" {
  (hex, label) =
    each(("C0 AF", "overlong"), ("ED A0 80", "surrogate"), ("F5 80 80 80", "too large"))
  expect first_label(from_hex(hex)).0 == label
}

test "a character that's wider than a row is continued on the next" {
  frame = inspected("👨\u{200d}👩\u{200d}👧", "", (40, 24))
  expect band_rows(frame)[2]
    == ["  0 │           👨<ZWJ>👩            …", "  0 …      <ZWJ>👧       │"]
}

test "every byte is shown once, and the bands line up" (fragments: List<Fragment>, extra: u8) {
  // The screen is tall enough for the whole file, and a divider in the file would fool this test.
  bytes = samples.join(fragments.first_items(12))
  if bytes.is_empty() or bytes.contains("│") or bytes.contains("…") { return }
  frame = inspected(bytes, "", (20 + extra % 80, 200))
  digits =
    band_rows(frame)[0].map(row => row.cut_text("│").1 else panic("a row has a divider")).join("")
  expect codec.from_hex(digits.replace("│", "").replace(" ", "")) == bytes
  expect_in_line(frame)
}

fn expect_in_line(frame: tui.Frame) {
  [hex, code_points, characters] = band_rows(frame) else panic("there are three bands")
  expect hex.size > 0 and hex.size == code_points.size == characters.size
  for row in 0..hex.size {
    slots = divider_columns(hex[row])
    cells = divider_columns(characters[row])
    expect divider_columns(code_points[row]) == slots
    expect cells.all(column => slots.has(column))
    expect cells.first() == slots.first() and cells.last() == slots.last()
  }
}

test "the bands line up on an emulator, with each character next to its neighbors" {
  set_time_limit(120s)
  var chars = List<Char>()
  for char in samples.all_chars() {
    if glyphs.is_unknown(char) or char is '│' | '…' { continue }

    // These are most of Unicode, and all alike, so a sample stands for them.
    is_alike = unicode.script(char) is :han | :tangut or char is '\u{ac00}'..='\u{d7a3}'
    if not is_alike or Int(char) % 100 == 0 { chars.push(char) }
  }

  // A band has 33 rows of at least 12 slots, so each screen holds all of its characters.
  for some_chars in chars.chunks(360) {
    frame = inspected(some_chars.map(char => "{char}").join(""), "", (160, 107))
    var display = tui.Display.new(tui.Modes {}), terminal = tui.Pane.new(160, 107, 0)
    _ = terminal.push(display.draw(frame))
    expect_in_line(terminal.frame(0))
  }
}

test "the bands stay in line on a terminal that gives a character another width" {
  frame = inspected("a\u{2630}\u{11380}z")
  var display = tui.Display.new(tui.Modes {}), terminal = tui.Pane.new(80, 24, 0)

  // Swapping the characters on their way to the emulator makes it disagree with the program.
  as_drawn = each("", "?", "漢")
  _ = terminal.push(
    display.draw(frame).replace("\u{2630}", as_drawn).replace("\u{11380}", as_drawn)
  )
  [hex, _, characters] = band_rows(terminal.frame(0)) else panic("there are three bands")
  expect divider_columns(characters[0]) == divider_columns(hex[0])
}

test "every code point's glyph fits its slot" {
  for char in samples.all_chars() {
    slot = grid.code_point_width(document.Document.new("{char}".bytes), 0)
    expect tui.display_width(glyphs.safe_text("{char}")) < slot
  }
}

// What the screen says of one band. It has a light for each piece, from the first.
data SeenBand { title: Text, is_active: Bool, lights: List<Light> }

fn seen_bands(frame: tui.Frame) -> List<SeenBand> {
  var seen = List<SeenBand>()
  for row in frame.runs()[1..] {
    line = row.map(run => run.text).join("")
    if line.starts_with("━") or line.starts_with("─") {
      if seen.size == 3 { break }

      // The heavy line and the color have to agree.
      is_active = line.contains("━")
      expect row.all(run => (run.style.color is :cyan) == is_active)
      title = line.replace("━", "").replace("─", "").words().list().join(" ")
      seen.push(SeenBand { title, is_active, lights: [] })
    } else {
      is_bytes = seen.size == 1
      edit band = seen[seen.size - 1]
      read_lights(edit band.lights, row, is_bytes)
    }
  }

  seen
}

// The gutter and the dividers are dim, and each run between them is a cell, or some bytes.
fn read_lights(edit lights: List<Light>, row: [tui.Run], is_bytes: Bool) {
  var is_continued = false
  for run in row {
    light: Light = if run.style.reverse {
      :selected
    } else if run.style.underline {
      :linked
    } else {
      :off
    }

    if run.style.dim {
      is_continued = run.text.ends_with("…")
    } else if is_bytes {
      for _ in run.text.words() { lights.push(light) }
    } else if is_continued {
      expect lights.last() == light
    } else {
      lights.push(light)
    }
  }
}

// Returns the piece that each byte is in, for each band.
fn owners(bytes: [u8]) -> List<List<Int>> {
  cut = document.Document.new(bytes)
  code_points =
    List.filled_by(bytes.size, at => cut.code_points.edges[1..].count(edge => edge <= at))
  characters = code_points.map(at => cut.characters.edges[1..].count(edge => edge <= at))
  [List.filled_by(bytes.size, at => at), code_points, characters]
}

// Works out the bands from rule 5 in NOTES.md, a byte at a time.
fn expected_bands(pieces: [List<Int>], active: Int, offset: Int, columns: Int) -> List<SeenBand> {
  var bands = List<SeenBand>()
  for band, name in ["Bytes", "Code points", "Characters"] {
    var lights = List.filled(pieces[band][pieces[band].size - 1] + 1, Light.off)
    var shared = List<Int>()
    for at, piece in pieces[band] {
      if pieces[active][at] != pieces[active][offset] { continue }
      lights[piece] = if band == active { :selected } else { :linked }
      shared.push_unique(piece)
    }

    last = if shared.size > 1 { " to {shared[shared.size - 1]}" } else { "" }
    has_room = "─ {name} ─ at {shared[0]}{last} ─".char_count() <= columns
    title = if has_room { "{name} at {shared[0]}{last}" } else { name }
    bands.push(SeenBand { title, is_active: band == active, lights })
  }

  bands
}

table Arrow | keys: Str {
  left      | keyboard.left
  right     | keyboard.right
  up        | keyboard.up
  down      | keyboard.down
}

test "after any arrows, the lights and the titles agree with a plain model" (
  fragments: List<Fragment>,
  arrows: List<Arrow>,
  extra: u8,
) {
  // The screen is tall enough for the whole file, whose first character is split if it's narrow.
  bytes = concat(["e\u{301}\u{302}", samples.join(fragments.first_items(6))])
  pieces = owners(bytes)
  var screen = screens.inspect(bytes, (20 + extra % 60, 110))
  var active = 2, offset = 0
  for arrow in [Arrow.down] + arrows.first_items(12) {
    match arrow {
      :up => active = max(active - 1, 0)
      :down => active = min(active + 1, 2)
      :left => offset = pieces[active].find(pieces[active][offset] - 1) else offset
      :right => offset = pieces[active].find(pieces[active][offset] + 1) else offset
    }

    frame = screen.press(arrow.keys)
    expect seen_bands(frame) == expected_bands(pieces, active, offset, frame.columns)
  }
}

test "oddities are yellow and bad sequences are red, in every band" {
  runs = inspected(concat(["ae\u{301}", [0xff]])).runs().flat_map(row => row)
  colored = runs.filter(run => run.style.color is :yellow | :red and not run.text.is_blank())
  expect colored.map(run => "{run.style.color} {run.text.trim()}") == [
    "yellow CC",
    "yellow 81",
    "red FF",
    "yellow U+0301",
    "red invalid",
    "yellow e\u{301}",
    "red <BAD>",
  ]
}

test "a linked piece stands out by its background" {
  runs = inspected("a").runs().flat_map(row => row)
  expect runs.filter(run => run.style.background is :cyan).map(run => run.text.trim())
    == ["61", "U+0061"]
}

test "a row holds as many slots as the screen has room for, and is closed by a divider" {
  // The gutter takes 4 columns, each of these slots 7, and the last divider 1.
  columns = each(17..=90)
  for rows in band_rows(inspected("x".repeat(50), "", (columns, 24))) {
    expect rows[0].ends_with("│") and rows[0].count("│") == (columns - 5) / 7 + 1
  }
}

fn is_divider(char: Char) -> Bool { char is '│' | '┣' | '╋' | '┫' | '…' }

test "each row of A is above its row of B, with its own positions, and gaps" {
  [bytes, _, characters] = band_rows(compared("Illinois office", "lllinois  office")) else {
    panic("there are three bands")
  }

  expect bytes[2..] == [
    "A   9 │  6F  │  66  │  66  │  69  │  63  │  65  │",
    "B  10 │  6F  │  66  │  66  │  69  │  63  │  65  │",
  ]
  expect characters == [
    "A   0 ┣  I   ┫  l   │  l   │  i   │  n   │  o   │  i   │  s   ┣░░░░░░┫      │",
    "B   0 ┣  l   ┫  l   │  l   │  i   │  n   │  o   │  i   │  s   ┣      ┫      │",
    "A   9 │  o   │  f   │  f   │  i   │  c   │  e   │",
    "B  10 │  o   │  f   │  f   │  i   │  c   │  e   │",
  ]
}

test "a gap fills its slot in every band, as no character does" {
  expect band_rows(compared("\u{e9}░", "e\u{301}░")) == [
    ["A  0 ┣C3 A9 ╋░░░░░░┫E2 96 91│", "B  0 ┣  65  ╋CC 81 ┫E2 96 91│"],
    ["A  0 ┣U+00E9╋░░░░░░┫ U+2591 │", "B  0 ┣U+0065╋U+0301┫ U+2591 │"],
    ["A  0 ┣  \u{e9}   ╋░░░░░░┫   ░    │", "B  0 ┣      e\u{301}      ┫   ░    │"],
  ]
  expect band_rows(compared("", "x"))[2] == ["A  0 ┣░░░░░░┫", "B  0 ┣  x   ┫"]
}

test "a difference is bold, and an oddity is yellow whether or not it's in one" {
  runs = compared("1\tQ\0", "2\ty\0\u{200b}").runs().flat_map(row => row)
  looks = ["<TAB>", "Q", "<ZWSP>"].map(text => {
    run = runs.first_where(run => run.text.contains(text))
    (run?.style.color, run?.style.bold)
  })

  expect looks == [(:yellow, false), (:magenta, true), (:yellow, true)]
}

test "every byte of each input is shown once, and the rows line up" (
  changes: List<Change>,
  extra: u8,
) {
  // The screen is tall enough for both files, and a divider in one would fool this test.
  (a, b) = samples.join_both(changes.first_items(8))
  both = concat([a, b])
  if both.is_empty() or both.utf8_lossy().char_list().any(is_divider) { return }
  [hex, code_points, characters] = band_rows(compared(a, b, "", (20 + extra % 80, 250))) else {
    panic("there are three bands")
  }

  var digits: List<Text> = ["", ""]
  for at, row in hex {
    slots = columns_where(row, is_divider)
    cells = columns_where(characters[at], is_divider)
    expect row.starts_with(["A", "B"][at % 2]) and characters[at][0] == row[0]
    expect slots == columns_where(hex[at - at % 2], is_divider)
    expect slots == columns_where(code_points[at], is_divider)
    expect cells.all(column => slots.has(column))
    expect cells.first() == slots.first() and cells.last() == slots.last()
    for char in row.char_list()[slots[0]..] {
      if char.to_digit(16) is not none { digits[at % 2].push_char(char) }
    }
  }

  expect codec.from_hex(digits[0]) == a and codec.from_hex(digits[1]) == b
}

test "a long difference controls nothing, and what follows it is in line at any width" {
  var screen = screens.compare("a\x1b[2J\u{202e}\u{5d0}z", "a" + "漢".repeat(30) + "z")
  expect screen.mode is :comparing(opened) and opened.lineup.differences.size == 1
  for keys in ["", right.repeat(4), right, tab, page_down, end] {
    text = screen.press(keys).text()
    expect ["\x1b", "\u{202e}", "\u{5d0}", "?"].all(risky => not text.contains(risky))
  }

  for columns in [80, 47, 120] {
    [.., in_a, in_b] = band_rows(screen.resize((columns, 24)))[2] else panic("it has rows")
    expect screen.mode is :comparing(resized) and resized.rows.count() > 2
    expect in_a.starts_with("A") and in_a.contains("z")
    expect columns_where(in_a, char => char == 'z') == columns_where(in_b, char => char == 'z')
  }
}
