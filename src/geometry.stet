// Shapes in whole pixels. x grows to the right, and y grows downward.
import ./arrows { Role }

pub data Point { x: Int, y: Int }
pub data Span { from: Int, to: Int }
pub data Rect { x: Span, y: Span }

pub fn Span.of(from: Int, length: Int) -> Span { Span { from, to: from + length } }

pub fn Span.length(self) -> Int { @to - @from }

pub fn Span.middle(self) -> Int { (@from + @to) / 2 }

pub fn Span.surrounds(self, at: Int) -> Bool { @from < at < @to }

// Each axis runs from one role's side of a box to the opposite side.
pub table Axis | first_side: Role | last_side: Role {
  x            | :input           | :output
  y            | :rule            | :equipment
}

pub fn Axis.other(self) -> Axis {
  if self is :x { :y } else { :x }
}

// The axis along which an arrow in this role meets its box.
pub table axis_of(role: Role) -> Axis {
  :input or :output   => :x
  :rule or :equipment => :y
}

// Returns the point that's `depth` outside the role's side, and at `along` on the other axis.
pub fn Rect.point_off(self, role: Role, along: Int, depth: Int) -> Point {
  match role {
    :input => Point { x: @x.from - depth, y: along }
    :rule => Point { x: along, y: @y.from - depth }
    :output => Point { x: @x.to + depth, y: along }
    :equipment => Point { x: along, y: @y.to + depth }
  }
}

// The same for a rectangle, whose nearest edge is `depth` outside the side.
pub fn Rect.rect_off(self, role: Role, along: Span, depth: Int, thickness: Int) -> Rect {
  match role {
    :input => Rect { x: Span.of(@x.from - depth - thickness, thickness), y: along }
    :rule => Rect { x: along, y: Span.of(@y.from - depth - thickness, thickness) }
    :output => Rect { x: Span.of(@x.to + depth, thickness), y: along }
    :equipment => Rect { x: along, y: Span.of(@y.to + depth, thickness) }
  }
}

// Whether a line from `outer` to `tip` meets the role's side squarely, from outside the box. Only
// claims use this, and the code that places a line mustn't, or one slip could change both.
pub fn Rect.is_met(self, role: Role, outer: Point, tip: Point) -> Bool {
  match role {
    :input => tip.x == @x.from and outer.x < tip.x and outer.y == tip.y and @y.surrounds(tip.y)
    :rule => tip.y == @y.from and outer.y < tip.y and outer.x == tip.x and @x.surrounds(tip.x)
    :output => tip.x == @x.to and outer.x > tip.x and outer.y == tip.y and @y.surrounds(tip.y)
    :equipment => tip.y == @y.to and outer.y > tip.y and outer.x == tip.x and @x.surrounds(tip.x)
  }
}

test "a line only meets the side of its own role" {
  box = Rect { x: Span.of(100, 50), y: Span.of(100, 50) }
  (role, other) = (each(Role.all), each(Role.all))
  (outer, tip) = (box.point_off(role, 120, 9), box.point_off(role, 120, 0))
  expect box.is_met(other, outer, tip) == (role == other)
  expect not box.is_met(role, box.point_off(role, 120, -9), tip)
  expect not box.is_met(role, box.point_off(role, 150, 9), box.point_off(role, 150, 0))
}
