// Turns a track into visits.
import ./regions { is_in_region }
import ./script { Script }
import ./tracks { Fix, Track }

// The positions in a track of a visit's first fix and its last.
pub data Visit { first: Size, last: Size }

// Whether the fix at `at` belongs to the same visit as the one before it.
pub spec fn continues(fixes: [Fix], inside: [Bool], max_gap: Duration, at: Int) -> Bool {
  0 < at < fixes.size
    and at < inside.size
    and inside[at - 1]
    and inside[at]
    and fixes[at].time - fixes[at - 1].time <= max_gap
}

// Whether these are exactly the visits that the first `count` fixes make.
pub spec fn are_the_visits(
  visits: [Visit],
  fixes: [Fix],
  inside: [Bool],
  max_gap: Duration,
  count: Int,
) -> Bool {
  is_each_unbroken = every visit in visits {
    visit.first <= visit.last < count <= inside.size
      and inside[visit.first]
      and every at in visit.first + 1..=visit.last { continues(fixes, inside, max_gap, at) }
  }

  is_each_whole = every visit in visits {
    not continues(fixes, inside, max_gap, visit.first)
      and (visit.last + 1 == count or not continues(fixes, inside, max_gap, visit.last + 1))
  }

  are_in_order = every later in 0..visits.size {
    every earlier in 0..later { visits[earlier].last < visits[later].first }
  }

  is_none_missing = every at, is_inside in inside {
    if at < count and is_inside {
      any visit in visits { visit.first <= at <= visit.last }
    }
  }

  is_each_unbroken and is_each_whole and are_in_order and is_none_missing
}

// The visits that the first `count` fixes make, for claims that have to name them.
pub spec fn visits_among(fixes: [Fix], inside: [Bool], max_gap: Duration, count: Int) -> [Visit] {
  decreases count
  claim if 0 <= count <= fixes.size and fixes.size == inside.size <= Size.max_items() {
    are_the_visits(result, fixes, inside, max_gap, count)
  }

  if not (0 < count <= inside.size <= Size.max_items()) { return [] }
  at = count - 1
  earlier = visits_among(fixes, inside, max_gap, at)
  if not inside[at] { return earlier }
  if continues(fixes, inside, max_gap, at) and earlier.last() is some(latest) {
    earlier.with_item_at(earlier.size - 1, Visit { first: latest.first, last: at })
  } else {
    earlier + [Visit { first: at, last: at }]
  }
}

// `inside` says, for each fix, whether it's in the zone.
fn group_into_visits(fixes: [Fix], inside: [Bool], max_gap: Duration) -> List<Visit> {
  require inside.size == fixes.size
  claim are_the_visits(result, fixes, inside, max_gap, fixes.size)
  claim result == visits_among(fixes, inside, max_gap, fixes.size)

  var visits = List<Visit>()
  for at, fix in fixes {
    // These are the visits so far, so if the previous fix is inside, it's the last visit's end.
    invariant are_the_visits(visits, fixes, inside, max_gap, at)

    if not inside[at] { continue }
    if at > 0 and inside[at - 1] and fix.time - fixes[at - 1].time <= max_gap {
      visits[visits.size - 1].last = at
    } else {
      visits.push(Visit { first: at, last: at })
    }
  }

  visits
}

// For each fix of a track, whether it's in one of the script's zones.
pub spec fn presence(script: Script, zone: Int, track: Track) -> [Bool] {
  track.fixes.map(fix => is_in_region(fix.point, script.atlas.regions, script.zones[zone].region))
}

fn presence_by_zone(script: Script, track: Track) -> List<List<Bool>> {
  claim result.size == script.zones.size
  claim every zone, inside in result { inside == presence(script, zone, track) }

  var by_zone = List.filled(script.zones.size, List<Bool>())
  for fix in track.fixes {
    in_region = script.atlas.locate(fix.point)
    for index, zone in script.zones { by_zone[index].push(in_region[zone.region]) }
  }

  by_zone
}

pub spec fn visits_to(script: Script, zone: Int, track: Track) -> [Visit] {
  visits_among(track.fixes, presence(script, zone, track), script.max_gap, track.fixes.size)
}

// Returns a list of visits for each of the script's zones.
pub fn visits_by_zone(script: Script, track: Track) -> List<List<Visit>> {
  claim result.size == script.zones.size
  claim every zone, visits in result {
    are_the_visits(
      visits,
      track.fixes,
      presence(script, zone, track),
      script.max_gap,
      track.fixes.size,
    )
  }

  claim every zone, visits in result { visits == visits_to(script, zone, track) }

  presence_by_zone(script, track)
    .map(inside => group_into_visits(track.fixes, inside, script.max_gap))
}

// The time from the fix before `at` to the fix at `at`, during which the animal crossed a boundary.
// It's zero where there's nothing to go by: at either end of the track, and across an outage.
fn crossing_window(fixes: [Fix], max_gap: Duration, at: Int) -> Duration {
  if not (0 < at < fixes.size) { return 0s }
  silence = fixes[at].time - fixes[at - 1].time
  if silence <= max_gap { silence } else { 0s }
}

// The microseconds between the fix at `at` and a neighbor, if it has one within `max_gap`.
pub spec fn micros_to(fixes: [Fix], max_gap: Duration, at: Size, neighbor: Int) -> Int {
  require at < fixes.size

  other = fixes.get(neighbor) else return 0
  apart = (other.time.micros() - fixes[at].time.micros()).abs()
  if apart > max_gap.micros() { 0 } else { apart }
}

// How long a visit lasted, if the animal came and went halfway between two fixes.
pub fn Visit.estimate(self, track: Track, max_gap: Duration) -> Duration {
  require @first <= @last < track.fixes.size
  claim result.micros()
    == track.fixes[@last].time.micros()
      - track.fixes[@first].time.micros()
      + (
        micros_to(track.fixes, max_gap, @first, @first - 1)
          + micros_to(track.fixes, max_gap, @last, @last + 1)
      ) / 2

  arriving = crossing_window(track.fixes, max_gap, @first)
  leaving = crossing_window(track.fixes, max_gap, @last + 1)
  track.fixes[@last].time - track.fixes[@first].time + (arriving + leaving) / 2
}

// At every instant of a visit, the animal has been seen in the zone within the allowed gap, and
// it's next seen there too.
pub proof fn no_outage_counts(script: Script, track: Track, zone: Size, visit: Visit, at: Size) {
  require zone < script.zones.size, visits_by_zone(script, track)[zone].has(visit)
  require visit.first <= at <= visit.last
  claim is_in_region(track.fixes[at].point, script.atlas.regions, script.zones[zone].region)
  claim if at < visit.last {
    0s < track.fixes[at + 1].time - track.fixes[at].time <= script.max_gap
  }
}
