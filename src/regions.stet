// Shapes, and what's made from them by union, intersection and subtraction.
import ./batches { Batch, Slot, Subset }
import ./bounds { Bounds, circle_is_within_bounds }
import ./edges { is_on_edge }
import ./geometry { Circle, FinePoint, is_in_circle, squared_distance, squared_radius }
import ./polygon { Polygon, is_in_polygon, polygon_is_within_bounds }

pub type Operator = union | intersect | minus

// A region's position in its Atlas.
pub type RegionId = Size

pub type Region =
  | circle(Circle)
  | polygon(Polygon)
  | combined(left: RegionId, operator: Operator, right: RegionId)

// Each region comes after its parts. So one pass places a batch in all of them, with no recursion,
// and a part that's used many times is only tested once.
pub type Atlas { pub readonly regions: List<Region> }
  claim every id, region in @regions { has_parts_before(region, id) }

pub fn Atlas.new() -> Atlas { Atlas { regions: [] } }

pub fn has_parts_before(region: Region, id: Int) -> Bool {
  if region is :combined(left, _, right) { left < id and right < id } else { true }
}

pub fn Atlas.add(edit self, take region: Region) -> RegionId {
  require has_parts_before(region, @regions.size)
  claim result == (old @regions).size and @regions == old @regions + [old region]

  @regions.push(region)
  @regions.size - 1
}

// What a region means, as a set of points.
pub spec fn is_in_region(point: FinePoint, regions: [Region], id: Int) -> Bool {
  decreases id

  region = regions.get(id) else return false
  match region {
    :circle(circle) => is_in_circle(point, circle)
    :polygon(polygon) => is_in_polygon(point, polygon)
    :combined(left, operator, right) => {
      if left >= id or right >= id { return false }  // An Atlas has no such region.
      match operator {
        :union => is_in_region(point, regions, left) or is_in_region(point, regions, right)
        :intersect => is_in_region(point, regions, left) and is_in_region(point, regions, right)
        :minus => is_in_region(point, regions, left) and not is_in_region(point, regions, right)
      }
    }
  }
}

fn select_in_circle(batch: Batch, circle: Circle) -> Subset {
  claim every slot, point in batch.points { result.has(slot) == is_in_circle(point, circle) } by {
    circle_is_within_bounds(circle, point)
  }

  batch.select(Bounds.around_circle(circle), point => circle.contains(point))
}

fn select_in_polygon(batch: Batch, polygon: Polygon) -> Subset {
  claim every slot, point in batch.points { result.has(slot) == is_in_polygon(point, polygon) } by {
    polygon_is_within_bounds(polygon, point)
  }

  batch.select(polygon.bounds, point => polygon.contains(point))
}

// Says, for each region, which of the points are in it.
pub fn Atlas.locate(self, batch: Batch) -> List<Subset> {
  claim result.size == @regions.size
  claim every id, found in result {
    every slot, point in batch.points { found.has(slot) == is_in_region(point, @regions, id) }
  }

  var inside = List<Subset>()
  for region in @regions {
    inside.push(match region {
      :circle(circle) => select_in_circle(batch, circle)
      :polygon(polygon) => select_in_polygon(batch, polygon)
      :combined(left, :union, right) => inside[left].union(inside[right])
      :combined(left, :intersect, right) => inside[left].intersect(inside[right])
      :combined(left, :minus, right) => inside[left].minus(inside[right])
    })
  }

  inside
}

pub spec fn is_on_boundary(point: FinePoint, shape: Region) -> Bool {
  match shape {
    :circle(circle) => squared_distance(point, circle.center) == squared_radius(circle)
    :polygon(polygon) => polygon.edges.any(edge => is_on_edge(point, edge))
    :combined(_, _, _) => false
  }
}

pub proof fn shape_includes_its_boundary(atlas: Atlas, shape: RegionId, batch: Batch, slot: Slot) {
  require shape < atlas.regions.size, slot < batch.points.size
  require is_on_boundary(batch.points[slot], atlas.regions[shape])
  claim atlas.locate(batch)[shape].has(slot)
}

pub proof fn subtracted_boundary_is_outside(
  atlas: Atlas,
  zone: RegionId,
  batch: Batch,
  slot: Slot,
) {
  require zone < atlas.regions.size, slot < batch.points.size
  claim if atlas.regions[zone] is :combined(_, :minus, shape)
      and is_on_boundary(batch.points[slot], atlas.regions[shape]) {
    not atlas.locate(batch)[zone].has(slot)
  }
}

// In `whole minus (hole minus shape)`, the shape's boundary isn't taken away.
pub proof fn twice_subtracted_boundary_is_kept(
  atlas: Atlas,
  zone: RegionId,
  batch: Batch,
  slot: Slot,
) {
  require zone < atlas.regions.size, slot < batch.points.size
  claim if atlas.regions[zone] is :combined(whole, :minus, hole)
      and atlas.regions[hole] is :combined(_, :minus, shape)
      and is_on_boundary(batch.points[slot], atlas.regions[shape]) {
    atlas.locate(batch)[zone].has(slot) == atlas.locate(batch)[whole].has(slot)
  }
}
