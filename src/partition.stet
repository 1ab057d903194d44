// Cuts a row of items into pieces, such as bytes into code points, or code points into characters.

// The items from `start` up to, but not including, `end`.
pub data Span { start: Size, end: Size }

pub fn Span.has(self, item: Int) -> Bool { @start <= item < @end }

pub fn Span.size(self) -> Int { @end - @start }

pub fn Span.is_empty(self) -> Bool { @end <= @start }

// Piece n runs from `edges[n]` to `edges[n + 1]`.
pub type Partition { pub readonly edges: List<Size> = [0] }
  claim @edges.size > 0 and @edges[0] == 0
  claim every later in 0..@edges.size {
    every earlier in 0..later { @edges[earlier] < @edges[later] }
  }

pub fn Partition.new() -> Partition { Partition {} }

pub fn Partition.count(self) -> Size { @edges.size - 1 }

// Returns how many items the pieces cover.
pub fn Partition.total(self) -> Size { @edges[@edges.size - 1] }

// Adds a piece that runs from the end of the last one to `end`.
pub fn Partition.cut_at(edit self, end: Size) {
  require end > @total()
  claim @edges == old @edges + [end]

  @edges.push(end)
}

pub fn Partition.span(self, piece: Size) -> Span {
  require piece < @count()

  Span { start: @edges[piece], end: @edges[piece + 1] }
}

// Returns the piece that holds `item`.
pub fn Partition.piece_of(self, item: Size) -> Size {
  require item < @total()

  // Every item is in exactly one piece.
  claim result < @count() and @span(result).has(item)
  claim every piece in 0..@count() {
    if @span(piece).has(item) { piece == result }
  }

  @edges.partition_point(edge => edge <= item) - 1
}

test "each item is found in its piece" {
  var pieces = Partition.new()
  for end in [1, 4, 6] { pieces.cut_at(end) }
  expect pieces.count() == 3 and pieces.total() == 6
  expect [0, 1, 2, 3, 4, 5].map(item => pieces.piece_of(item)) == [0, 1, 1, 1, 2, 2]
  expect pieces.span(1) == Span { start: 1, end: 4 }
}
