// The two inputs of a comparison, and anything that each of them has one of.

pub table Side | letter: Str {
  a            | "A"
  b            | "B"
}

pub fn Side.other(self) -> Side {
  if self is :a { :b } else { :a }
}

pub data Both<T> { a: T, b: T }

pub fn Both.of(self, side: Side) -> edit T {
  if side is :a { @a } else { @b }
}
