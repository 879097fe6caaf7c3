// Points that are placed together. An animal's next few fixes are usually close to each other, so
// one test of their bounds rules out most shapes for all of them.
import ./bounds { Bounds }
import ./geometry { FinePoint }

// A Subset has one bit for each point.
pub const batch_size = 64
pub type Slot = Int where 0 <= it < batch_size

// Some of a batch's points, by their positions in it.
pub type Subset { bits: u64 }

pub fn Subset.has(self, slot: Slot) -> Bool { ((@bits >> slot) & 1) == 1 }

pub fn Subset.is_empty(self) -> Bool {
  claim if result {
    every slot in 0..batch_size { not @has(slot) }
  }

  @bits == 0
}

fn Subset.including(self, added: Slot) -> Subset {
  claim every slot in 0..batch_size { result.has(slot) == (@has(slot) or slot == added) }

  Subset { bits: @bits | (u64(1) << added) }
}

pub fn Subset.union(self, other: Subset) -> Subset {
  claim every slot in 0..batch_size { result.has(slot) == (@has(slot) or other.has(slot)) }

  Subset { bits: @bits | other.bits }
}

pub fn Subset.intersect(self, other: Subset) -> Subset {
  claim every slot in 0..batch_size { result.has(slot) == (@has(slot) and other.has(slot)) }

  Subset { bits: @bits & other.bits }
}

pub fn Subset.minus(self, other: Subset) -> Subset {
  claim every slot in 0..batch_size { result.has(slot) == (@has(slot) and not other.has(slot)) }

  Subset { bits: @bits & ~other.bits }
}

pub type Batch { pub readonly points: List<FinePoint>, bounds: Bounds }
  claim @points.size <= batch_size
  claim every point in @points { @bounds.contains(point) }

pub fn Batch.new(take points: List<FinePoint>) -> Batch {
  require 0 < points.size <= batch_size
  claim result.points == old points

  around = Bounds.around_points(points)
  Batch { points, bounds: around }
}

// Finds the points that are in a shape. It only asks `is_inside` about those within the shape's
// bounds.
pub fn Batch.select(self, shape: Bounds, is_inside: fn(FinePoint) -> Bool) -> Subset {
  claim every slot, point in @points {
    result.has(slot) == (shape.contains(point) and is_inside(point))
  }

  var found = Subset { bits: 0 }
  if not shape.overlaps(@bounds) { return found }
  for slot, point in @points {
    if shape.contains(point) and is_inside(point) { found = found.including(slot) }
  }

  found
}
