// Draws the top of the screen: each input's name and counts, and a comparison's verdict.
import extra/term_ui as ui
import extra/tui { Style }
import ./bands { Scene }
import ../comparison { Comparison }
import ../document { Band }
import ../glyphs
import ../mode { Mode }

// There's a line for each input, and one for a verdict.
pub table lines(mode: Mode) -> Size {
  :inspecting(_) => 1
  :comparing(_)  => 3
}

pub fn show(mode: Mode) {
  for scene in bands.scenes_of(mode) { show_input(scene) }
  if mode is :comparing(comparison) { show_verdict(comparison) }
}

fn show_input(scene: Scene) {
  input = scene.input
  counts = Band.all.map(band => input.document.count(band).with_noun(band.noun, "{band.noun}s"))
  ui.row(() => {
    bands.show_letter(scene)
    ui.row(gap: 2, () => {
      ui.label(glyphs.safe_text(input.name), style: Style { bold: true }, width: :fill)
      ui.label(counts.join(", "))
    })
  })
}

fn show_verdict(comparison: Comparison) {
  in_a = comparison.inputs.a.stops.code_points.size.with_noun("oddity", "oddities")
  in_b = comparison.inputs.b.stops.code_points.size.with_commas()
  ui.row(gap: 2, () => {
    ui.label(verdict(comparison), style: Style { bold: true })
    ui.label("{in_a} in A, {in_b} in B", align: :right, width: :fill)
  })
}

fn verdict(comparison: Comparison) -> Text {
  if comparison.is_identical() { return "Identical" }
  count = comparison.lineup.differences.size.with_noun("difference", "differences")
  if comparison.lineup.is_rough { "{count} (rough lineup)" } else { count }
}
