// What a researcher can conclude from a report, in terms of its times and not of how it was made.
part of report

spec fn is_during(fix: Fix, row: Row) -> Bool { row.first <= fix.time <= row.last }

spec fn is_in_zone(fix: Fix, script: Script, zone: Zone) -> Bool {
  is_in_region(fix.point, script.atlas.regions, zone.region)
}

// From a row's first time to its last, the animal is never seen outside the zone or silent for too
// long, and the row counts each fix that it sent.
pub proof fn row_is_true(script: Script, track: Track, zone: Size, row: Row) {
  require zone < script.zones.size, rows_for_zone(script, track, zone).has(row)
  claim row.animal == track.animal and row.zone == script.zones[zone].name
  claim track.fixes.any(fix => fix.time == row.first)
    and track.fixes.any(fix => fix.time == row.last)
  claim every fix in track.fixes {
    if is_during(fix, row) { is_in_zone(fix, script, script.zones[zone]) }
  }

  claim every at in 1..track.fixes.size {
    (fix, next) = (track.fixes[at - 1], track.fixes[at])
    if fix.time < row.last and row.first < next.time { next.time - fix.time <= script.max_gap }
  }

  claim row.fixes == track.fixes.count(fix => is_during(fix, row))

  visits = visits_to(script, zone, track)
  if visits.first_where(each => row_for(track, script.zones[zone], each, script.max_gap) == row)
      is some(visit) {
    times_rise(track)
    prove every at, fix in track.fixes { is_during(fix, row) == (visit.first <= at <= visit.last) }

    // Count the fixes before the visit, in it, and after it.
    prove track.fixes[..visit.first].count(fix => is_during(fix, row)) == 0
    prove track.fixes[visit.first..visit.last + 1].count(fix => is_during(fix, row)) == row.fixes
    prove track.fixes[visit.last + 1..].count(fix => is_during(fix, row)) == 0
  }
}

// No time in a zone is left out, or reported twice.
pub proof fn fix_inside_is_in_one_row(script: Script, track: Track, zone: Size, at: Size) {
  require zone < script.zones.size, at < track.fixes.size
  require is_in_zone(track.fixes[at], script, script.zones[zone])

  spec zone_rows = rows_for_zone(script, track, zone)
  claim any row in zone_rows { is_during(track.fixes[at], row) }
  claim every later in 0..zone_rows.size {
    every earlier in 0..later { zone_rows[earlier].last < zone_rows[later].first }
  }

  times_rise(track)
  prove presence(script, zone, track)[at]
}

// The stretch of time that a visit's estimate counts. A crossing can fall between two microseconds,
// so this is in half microseconds.
spec data Stretch { from: Int, to: Int }

spec fn halves(moment: Moment) -> Int { 2 * moment.micros() }

spec fn stretch_of(track: Track, max_gap: Duration, visit: Visit) -> Stretch {
  require visit.first <= visit.last < track.fixes.size

  Stretch {
    from: halves(track.fixes[visit.first].time)
      - micros_to(track.fixes, max_gap, visit.first, visit.first - 1),
    to: halves(track.fixes[visit.last].time)
      + micros_to(track.fixes, max_gap, visit.last, visit.last + 1),
  }
}

pub proof fn estimate_is_true(script: Script, track: Track, zone: Size, index: Size) {
  require zone < script.zones.size, index < rows_for_zone(script, track, zone).size

  spec row = rows_for_zone(script, track, zone)[index]
  spec stretch = stretch_of(track, script.max_gap, visits_to(script, zone, track)[index])
  claim row.estimate >= row.last - row.first

  // The estimate is the length of a stretch that holds the whole visit.
  claim row.estimate.micros() == (stretch.to - stretch.from) / 2
  claim stretch.from <= halves(row.first) and halves(row.last) <= stretch.to

  // In that stretch, the animal is never seen outside the zone, and no part of it is in an outage.
  claim every fix in track.fixes {
    if stretch.from <= halves(fix.time) <= stretch.to {
      is_in_zone(fix, script, script.zones[zone])
    }
  }

  claim every at in 1..track.fixes.size {
    (fix, next) = (track.fixes[at - 1], track.fixes[at])
    if next.time - fix.time > script.max_gap {
      stretch.to <= halves(fix.time) or halves(next.time) <= stretch.from
    }
  }

  times_rise(track)
}

pub proof fn no_time_is_estimated_twice(script: Script, track: Track, zone: Size) {
  require zone < script.zones.size

  spec visits = visits_to(script, zone, track)
  claim every later in 0..visits.size {
    every earlier in 0..later {
      stretch_of(track, script.max_gap, visits[earlier]).to
        < stretch_of(track, script.max_gap, visits[later]).from
    }
  }

  times_rise(track)
}
