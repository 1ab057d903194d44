// Draws what's below the bands: the cursor's difference, if it's in one, and the sentence.
import extra/term_ui as ui
import extra/tui { Run, Style }
import ./bands
import ../comparison { Comparison }
import ../explain
import ../input { Input }
import ../mode { Mode }
import ../sides { Side }

// The longest sentence fits in this many cells, with what's lost at the ends of its lines.
const sentence_cells = 240

const title_lines = 1

// A difference has a line for each side, too.
pub fn lines(mode: Mode, columns: Size) -> Size {
  side_lines = if mode is :comparing(_) { Side.all.size } else { 0 }
  title_lines + side_lines + sentence_lines(mode, columns)
}

fn sentence_lines(mode: Mode, columns: Size) -> Size {
  longest = sentence_cells.ceil_div(max(columns, 1))
  match mode {
    :inspecting(_) => longest
    // A short sentence has to leave a line for the list of keys, however wide the screen is.
    :comparing(_) => max(longest, 3)
  }
}

pub fn show(mode: Mode) {
  match mode {
    :inspecting(inspection) => show_code_point(inspection.input, none)
    :comparing(comparison) => match comparison.difference() {
      some(index) => show_difference(comparison, index)
      none => show_code_point(comparison.input(), comparison.side)
    }
  }
}

fn show_code_point(input: Input, side: Side?) {
  show_title(oddity_number(input) else other_oddities(input, side), focus_style(input))
  ui.text(explain.sentence(input.document, input.focus()))
}

fn other_oddities(input: Input, side: Side?) -> Text {
  total = input.stops.code_points.size
  count = total.with_noun("oddity", "oddities")
  var title: Text = if total == 0 { "No oddities found" } else { "{count} elsewhere" }
  if side is some(own) { title.add(" in {own.letter}") }
  if total > 0 { title.add(": press n") }
  title
}

fn show_difference(comparison: Comparison, index: Size) {
  account = comparison.accounts.value[index]
  cause = if account.cause is some(found) { ": {explain.cause(found)}" } else { "" }
  count = comparison.lineup.differences.size
  show_title("Difference {index + 1} of {count}{cause}", bands.different)
  for side in Side.all {
    characters = comparison.lineup.differences[index].of(side)
    listed = explain.side(comparison.inputs.of(side).document, characters)
    ui.label("{side.letter}, line {account.lines.of(side)}: {listed}")
  }

  input = comparison.input()
  var runs = List<Run>()
  if oddity_number(input) is some(number) {
    runs.push(Run { text: "{number}: ", style: focus_style(input) })
  }

  runs.push(Run { text: explain.sentence(input.document, input.focus()) })
  ui.styled_text(runs)
}

// Returns none unless the cursor is on an oddity.
fn oddity_number(input: Input) -> Text? {
  focus = input.focus()
  if not input.stops.has(focus) { return none }
  "Oddity {input.stops.count_before(focus) + 1} of {input.stops.code_points.size}"
}

fn focus_style(input: Input) -> Style {
  Style { color: bands.tint(input, input.focus()), bold: true }
}

fn show_title(title: Str, style: Style) {
  ui.canvas(height: :fixed(title_lines), (edit frame) => {
    frame.put(0, 0, "─".repeat(frame.columns), bands.muted)
    frame.put(1, 0, " {title} ", style)
  })
}
