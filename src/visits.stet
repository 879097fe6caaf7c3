// Turns a track into visits.
import ./batches { Batch, Subset, batch_size }
import ./regions { Atlas, is_in_region }
import ./script { Script }
import ./tracks { Fix, Track }

// The positions in a track of a visit's first fix and its last.
pub data Visit { first: Size, last: Size }

// Whether the fix at `at` belongs to the same visit as the one before it.
pub spec fn continues(fixes: [Fix], inside: [Bool], max_gap: Duration, at: Int) -> Bool {
  0 < at < fixes.size
    and at < inside.size
    and inside[at - 1]
    and inside[at]
    and fixes[at].time - fixes[at - 1].time <= max_gap
}

// Whether these are exactly the visits that the first `count` fixes make.
pub spec fn are_the_visits(
  visits: [Visit],
  fixes: [Fix],
  inside: [Bool],
  max_gap: Duration,
  count: Int,
) -> Bool {
  is_each_unbroken = every visit in visits {
    visit.first <= visit.last < count <= inside.size
      and inside[visit.first]
      and every at in visit.first + 1..=visit.last { continues(fixes, inside, max_gap, at) }
  }

  is_each_whole = every visit in visits {
    not continues(fixes, inside, max_gap, visit.first)
      and (visit.last + 1 == count or not continues(fixes, inside, max_gap, visit.last + 1))
  }

  are_in_order = every later in 0..visits.size {
    every earlier in 0..later { visits[earlier].last < visits[later].first }
  }

  is_none_missing = every at, is_inside in inside {
    if at < count and is_inside {
      any visit in visits { visit.first <= at <= visit.last }
    }
  }

  is_each_unbroken and is_each_whole and are_in_order and is_none_missing
}

// The visits that the first `count` fixes make, for claims that have to name them.
pub spec fn visits_among(fixes: [Fix], inside: [Bool], max_gap: Duration, count: Int) -> [Visit] {
  decreases count
  claim if 0 <= count <= fixes.size and fixes.size == inside.size <= Size.max_items() {
    are_the_visits(result, fixes, inside, max_gap, count)
  }

  if not (0 < count <= inside.size <= Size.max_items()) { return [] }
  at = count - 1
  earlier = visits_among(fixes, inside, max_gap, at)
  if not inside[at] { return earlier }
  if continues(fixes, inside, max_gap, at) and earlier.last() is some(latest) {
    earlier.with_item_at(earlier.size - 1, Visit { first: latest.first, last: at })
  } else {
    earlier + [Visit { first: at, last: at }]
  }
}

// For each fix of a track, whether it's in one of the script's zones.
pub spec fn presence(script: Script, zone: Int, track: Track) -> [Bool] {
  track.fixes.map(fix => is_in_region(fix.point, script.atlas.regions, script.zones[zone].region))
}

spec fn visits_so_far(script: Script, zone: Int, track: Track, count: Int) -> [Visit] {
  visits_among(track.fixes, presence(script, zone, track), script.max_gap, count)
}

pub spec fn visits_to(script: Script, zone: Int, track: Track) -> [Visit] {
  visits_so_far(script, zone, track, track.fixes.size)
}

// The fixes of a track from `start` up to `end`, and for each region, which of them are in it.
data PlacedBatch { start: Size, end: Size, in_region: List<Subset> }
  where start <= end <= start + batch_size

spec fn is_placed_rightly(placed: PlacedBatch, atlas: Atlas, fixes: [Fix]) -> Bool {
  placed.end <= fixes.size
    and placed.in_region.size == atlas.regions.size
    and every id, found in placed.in_region {
      every at in placed.start..placed.end {
        found.has(at - placed.start) == is_in_region(fixes[at].point, atlas.regions, id)
      }
    }
}

fn place_batch(atlas: Atlas, fixes: [Fix], start: Size) -> PlacedBatch {
  require start < fixes.size
  claim result.start == start and is_placed_rightly(result, atlas, fixes)

  end = min(start + batch_size, fixes.size)
  in_region = atlas.locate(Batch(fixes[start..end].map(fix => fix.point)))
  PlacedBatch { start, end, in_region }
}

// Takes one zone's visits on through the track's next batch. This is inline because it runs for
// every zone and every batch, and usually has nothing to do.
inline fn extend_visits(
  edit visits: List<Visit>,
  script: Script,
  zone: Size,
  track: Track,
  placed: PlacedBatch,
) {
  require zone < script.zones.size, placed.end <= track.fixes.size
  proved require is_placed_rightly(placed, script.atlas, track.fixes)
  proved require visits == visits_so_far(script, zone, track, placed.start)
  claim visits == visits_so_far(script, zone, track, placed.end)

  found = placed.in_region[script.zones[zone].region]
  spec inside = presence(script, zone, track)

  // `found` says which of this batch's fixes are in the zone, and is all that the code has. The
  // claims are about the whole track, so they use `inside`, which is never built. The two agree.
  prove every at in placed.start..placed.end { inside[at] == found.has(at - placed.start) }

  fixes = track.fixes
  if found.is_empty() {
    proof absence_adds_no_visit(fixes, inside, script.max_gap, placed.start, placed.end)
    return
  }

  for at in placed.start..placed.end {
    invariant visits == visits_among(fixes, inside, script.max_gap, at)

    if not found.has(at - placed.start) { continue }
    if visits.last()?.last == at - 1 and fixes[at].time - fixes[at - 1].time <= script.max_gap {
      visits[visits.size - 1].last = at
    } else {
      visits.push(Visit { first: at, last: at })
    }
  }
}

proof fn absence_adds_no_visit(
  fixes: [Fix],
  inside: [Bool],
  max_gap: Duration,
  start: Int,
  end: Int,
) {
  require 0 <= start <= end <= inside.size, every at in start..end { not inside[at] }
  decreases end
  claim visits_among(fixes, inside, max_gap, end) == visits_among(fixes, inside, max_gap, start)

  if start < end {
    absence_adds_no_visit(fixes, inside, max_gap, start, end - 1)
  }
}

// Returns a list of visits for each of the script's zones.
pub fn visits_by_zone(script: Script, track: Track) -> List<List<Visit>> {
  claim result.size == script.zones.size
  claim every zone, visits in result {
    are_the_visits(
      visits,
      track.fixes,
      presence(script, zone, track),
      script.max_gap,
      track.fixes.size,
    )
  }

  claim every zone, visits in result { visits == visits_to(script, zone, track) }

  var by_zone = List.filled(script.zones.size, List<Visit>()), start = 0
  while start < track.fixes.size {
    invariant every zone, visits in by_zone { visits == visits_so_far(script, zone, track, start) }

    placed = place_batch(script.atlas, track.fixes, start)
    for zone in 0..script.zones.size {
      extend_visits(edit by_zone[zone], script, zone, track, placed)
    }

    start = placed.end
  }

  by_zone
}

// The time from the fix before `at` to the fix at `at`, during which the animal crossed a boundary.
// It's zero where there's nothing to go by: at either end of the track, and across an outage.
fn crossing_window(fixes: [Fix], max_gap: Duration, at: Int) -> Duration {
  if not (0 < at < fixes.size) { return 0s }
  silence = fixes[at].time - fixes[at - 1].time
  if silence <= max_gap { silence } else { 0s }
}

// The microseconds between the fix at `at` and a neighbor, if it has one within `max_gap`.
pub spec fn micros_to(fixes: [Fix], max_gap: Duration, at: Size, neighbor: Int) -> Int {
  require at < fixes.size

  other = fixes.get(neighbor) else return 0
  apart = (other.time.micros() - fixes[at].time.micros()).abs()
  if apart > max_gap.micros() { 0 } else { apart }
}

// How long a visit lasted, if the animal came and went halfway between two fixes.
pub fn Visit.estimate(self, track: Track, max_gap: Duration) -> Duration {
  require @first <= @last < track.fixes.size
  claim result.micros()
    == track.fixes[@last].time.micros()
      - track.fixes[@first].time.micros()
      + (
        micros_to(track.fixes, max_gap, @first, @first - 1)
          + micros_to(track.fixes, max_gap, @last, @last + 1)
      ) / 2

  arriving = crossing_window(track.fixes, max_gap, @first)
  leaving = crossing_window(track.fixes, max_gap, @last + 1)
  track.fixes[@last].time - track.fixes[@first].time + (arriving + leaving) / 2
}
