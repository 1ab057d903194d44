// The program either inspects one input or compares two. This has what both modes can do, and knows
// nothing about the terminal.
import ./comparison { Comparison }
import ./cursor { Direction }
import ./input { Input, Move }
import ./inspection { Inspection }

pub type Mode = inspecting(Inspection) | comparing(Comparison)

// Returns the input that the cursor is in. It's empty only if there's nothing but empty input.
pub fn Mode.input(self) -> read Input {
  match self {
    :inspecting(inspection) => inspection.input
    :comparing(comparison) => comparison.input()
  }
}

pub fn Mode.fit(edit self, columns: Size) {
  match edit self {
    :inspecting(inspection) => inspection.fit(columns)
    :comparing(comparison) => comparison.fit(columns)
  }
}

pub fn Mode.apply(edit self, move: Move) {
  match edit self {
    :inspecting(inspection) => inspection.apply(move)
    :comparing(comparison) => comparison.apply(move)
  }
}

pub fn Mode.turn_page(edit self, direction: Direction, height: Size) {
  match edit self {
    :inspecting(inspection) => inspection.turn_page(direction, height)
    :comparing(comparison) => comparison.turn_page(direction, height)
  }
}
