// One opened input, and the cursor's place in it. This module knows nothing about rows.
import ./cursor { Cursor, Direction }
import ./document { Document }
import ./oddities { Stops }

// The large parts are frozen because the state is copied at every key.
pub type Input {
  pub readonly name: Text,
  pub readonly document: Frozen<Document>,
  pub readonly stops: Frozen<Stops>,
  pub readonly cursor: Cursor = Cursor { band: :characters, offset: 0 },
}
  // No key takes the cursor out of the file.
  claim @document.bytes.size == 0 or @cursor.offset < @document.bytes.size

  // The pieces and the oddities depend on this input's bytes alone.
  claim @document.value == Document.new(@document.bytes)
  claim oddities.lists_oddities(@stops.code_points, @document, @document.code_points.count())

// The ways to move the cursor that are the same however the input is laid out.
pub type Move = step(Direction) | switch_band(Direction) | jump(Direction) | go_to_end(Direction)

pub fn Input.new(name: Str, take bytes: List<u8>) -> Input {
  claim result.document.bytes == old bytes

  document = Document.new(bytes)
  stops = Stops.of(document)
  Input { name, document: Frozen.of(document), stops: Frozen.of(stops) }
}

pub fn Input.is_empty(self) -> Bool { @document.bytes.is_empty() }

pub fn Input.apply(edit self, move: Move) {
  require not @is_empty()

  match move {
    :step(direction) => @step(direction)
    :switch_band(direction) => @switch_band(direction)
    :jump(direction) => @jump(direction)
    :go_to_end(direction) => @go_to_end(direction)
  }
}

fn Input.step(edit self, direction: Direction) {
  require not @is_empty()

  @cursor.step(@document, direction)
}

fn Input.switch_band(edit self, direction: Direction) { @cursor.switch_band(direction) }

pub fn Input.go_to_end(edit self, direction: Direction) {
  require not @is_empty()
  claim @cursor.band == old @cursor.band
  claim @cursor.piece(@document) == match direction {
    :back => 0
    :forward => @document.count(@cursor.band) - 1
  }

  @cursor.offset = if direction is :back { 0 } else { @document.bytes.size - 1 }
}

pub fn Input.go_to(edit self, cursor: Cursor) {
  require cursor.offset < @document.bytes.size

  @cursor = cursor
}

// Moves to the start of a code point, and keeps the band.
pub fn Input.go_to_code_point(edit self, code_point: Size) {
  require code_point < @document.code_points.count()

  @cursor.offset = @document.span(:code_points, code_point).start
}

// Returns the code point that the cursor's byte is in.
pub fn Input.code_point(self) -> Size {
  require not @is_empty()

  @document.piece_at(:code_points, @cursor.offset)
}

// Returns the code point to explain. A selected character may have several, and then an oddity
// among them comes first.
pub fn Input.focus(self) -> Size {
  require not @is_empty()
  claim result < @document.code_points.count()
  claim @cursor.light(@document, :code_points, result) is not :off

  // No oddity is passed over between the cursor and what's explained.
  claim every stop in @stops.code_points {
    not @document.piece_at(:code_points, @cursor.offset) <= stop < result
  }

  // If what's lit has an oddity, an oddity is what's explained.
  claim every stop in @stops.code_points {
    if @cursor.light(@document, :code_points, stop) is not :off { @stops.code_points.has(result) }
  }

  here = @document.piece_at(:code_points, @cursor.offset)
  if @cursor.band is not :characters or @stops.has(here) { return here }
  character = @document.character_around(here)
  if @stops.nearest(here, :forward) is some(stop) and character.has(stop) { return stop }
  if @stops.nearest(here, :back) is some(stop) and character.has(stop) { return stop }
  here
}

// Moves to the next or the previous oddity. Past the last one, it starts again from the other end.
fn Input.jump(edit self, direction: Direction) {
  require not @is_empty()

  // It lands on an oddity, if the file has one.
  claim @stops.code_points.size == 0 or @stops.code_points.has(@focus())

  // It goes the right way, and skips none.
  claim every stop in @stops.code_points {
    if oddities.is_beyond(stop, (old self).focus(), direction) {
      oddities.is_beyond(@focus(), (old self).focus(), direction)
        and not oddities.is_beyond(@focus(), stop, direction)
    }
  }

  // With none left that way, it lands on the first from the other end.
  claim if every stop in @stops.code_points {
    not oddities.is_beyond(stop, (old self).focus(), direction)
  } {
    every stop in @stops.code_points { not oddities.is_beyond(@focus(), stop, direction) }
  }

  claim @cursor.band == old @cursor.band
  claim if @stops.code_points.size == 0 { @cursor == old @cursor }

  other_end = if direction is :forward { -1 } else { @document.code_points.count() }
  target = @stops.nearest(@focus(), direction) else @stops.nearest(other_end, direction) else return
  @cursor.offset = @document.span(:code_points, target).start
}
