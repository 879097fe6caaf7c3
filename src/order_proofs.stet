// Proves that the order of a file's rows doesn't change the report, and nor does repeating one.
part of report

// Two files have the same rows, in any order and any number of times.
spec fn say_the_same(a: [Sighting], b: [Sighting]) -> Bool {
  (every sighting in a { b.has(sighting) }) and every sighting in b { a.has(sighting) }
}

pub proof fn order_changes_no_conflict(a: [Sighting], b: [Sighting]) {
  require say_the_same(a, b)
  claim has_conflict(a) == has_conflict(b)
}

pub proof fn order_changes_no_report(
  script: Script,
  a: [Sighting],
  a_tracks: [Track],
  b: [Sighting],
  b_tracks: [Track],
) {
  require say_the_same(a, b), are_tracks_of(a_tracks, a), are_tracks_of(b_tracks, b)
  claim rows_for(script, a_tracks) == rows_for(script, b_tracks)

  // Animals and times are both in strict order, so each can be listed in only one way.
  same_animals(a, a_tracks, b_tracks)
  prove every i in 0..a_tracks.size {
    rows_for_track(script, a_tracks[i], script.zones.size)
      == rows_for_track(script, b_tracks[i], script.zones.size)
  } by {
    same_fixes(a_tracks[i], b_tracks[i])
    same_rows(script, a_tracks[i], b_tracks[i], script.zones.size)
  }

  flat_map_same(
    a_tracks,
    track => rows_for_track(script, track, script.zones.size),
    b_tracks,
    track => rows_for_track(script, track, script.zones.size),
  )
}

proof fn same_animals(sightings: [Sighting], a: [Track], b: [Track]) {
  require are_tracks_of(a, sightings), are_tracks_of(b, sightings)
  claim a.size == b.size and every i in 0..a.size { a[i].animal == b[i].animal }

  same_members_sorted(a.map(track => track.animal), b.map(track => track.animal), (x, y) => x < y)
}

// Two fixes may differ in their lines, and nothing else.
spec fn are_alike(a: Fix, b: Fix) -> Bool { a.time == b.time and a.point == b.point }

spec fn has_fixes_of(track: Track, other: Track) -> Bool {
  every fix in other.fixes {
    any kept in track.fixes { are_alike(kept, fix) }
  }
}

spec fn are_all_alike(a: [Fix], b: [Fix]) -> Bool {
  a.size == b.size and every i in 0..a.size { are_alike(a[i], b[i]) }
}

proof fn same_fixes(a: Track, b: Track) {
  require has_fixes_of(a, b), has_fixes_of(b, a)
  claim are_all_alike(a.fixes, b.fixes)

  same_members_sorted(a.fixes.map(fix => fix.time), b.fixes.map(fix => fix.time), (x, y) => x < y)
}

proof fn same_visits(a: [Fix], b: [Fix], inside: [Bool], max_gap: Duration, count: Int) {
  require are_all_alike(a, b)
  claim visits_among(a, inside, max_gap, count) == visits_among(b, inside, max_gap, count)
}

proof fn same_rows(script: Script, a: Track, b: Track, zones: Int) {
  require a.animal == b.animal, are_all_alike(a.fixes, b.fixes), zones <= script.zones.size
  claim rows_for_track(script, a, zones) == rows_for_track(script, b, zones)

  prove every zone in 0..zones {
    rows_for_zone(script, a, zone) == rows_for_zone(script, b, zone)
  } by {
    prove presence(script, zone, a) == presence(script, zone, b)
    same_visits(a.fixes, b.fixes, presence(script, zone, a), script.max_gap, a.fixes.size)
    prove visits_to(script, zone, a) == visits_to(script, zone, b)
  }
}
