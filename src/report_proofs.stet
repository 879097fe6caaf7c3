// What a researcher can conclude from a report, in terms of its times and not of how it was made.
part of report

spec fn is_during(fix: Fix, row: Row) -> Bool { row.first <= fix.time <= row.last }

spec fn is_in_zone(fix: Fix, script: Script, zone: Zone) -> Bool {
  is_in_region(fix.point, script.atlas.regions, zone.region)
}

// From a row's first time to its last, the animal is never seen outside the zone or silent for too
// long, and the row counts each fix that it sent.
pub proof fn row_is_true(script: Script, track: Track, zone: Size, row: Row) {
  require zone < script.zones.size, rows_for_zone(script, track, zone).has(row)
  claim row.animal == track.animal and row.zone == script.zones[zone].name
  claim track.fixes.any(fix => fix.time == row.first)
    and track.fixes.any(fix => fix.time == row.last)
  claim every fix in track.fixes {
    if is_during(fix, row) { is_in_zone(fix, script, script.zones[zone]) }
  }

  claim every at in 1..track.fixes.size {
    (fix, next) = (track.fixes[at - 1], track.fixes[at])
    if fix.time < row.last and row.first < next.time { next.time - fix.time <= script.max_gap }
  }

  claim row.fixes == track.fixes.count(fix => is_during(fix, row))

  visits = visits_to(script, zone, track)
  if visits.first_where(each => row_for(track, script.zones[zone], each, script.max_gap) == row)
      is some(visit) {
    times_rise(track)
    prove every at, fix in track.fixes { is_during(fix, row) == (visit.first <= at <= visit.last) }

    // Count the fixes before the visit, in it, and after it.
    prove track.fixes[..visit.first].count(fix => is_during(fix, row)) == 0
    prove track.fixes[visit.first..visit.last + 1].count(fix => is_during(fix, row)) == row.fixes
    prove track.fixes[visit.last + 1..].count(fix => is_during(fix, row)) == 0
  }
}

// No time in a zone is left out, or reported twice.
pub proof fn fix_inside_is_in_one_row(script: Script, track: Track, zone: Size, at: Size) {
  require zone < script.zones.size, at < track.fixes.size
  require is_in_zone(track.fixes[at], script, script.zones[zone])

  spec zone_rows = rows_for_zone(script, track, zone)
  claim any row in zone_rows { is_during(track.fixes[at], row) }
  claim every later in 0..zone_rows.size {
    every earlier in 0..later { zone_rows[earlier].last < zone_rows[later].first }
  }

  times_rise(track)
  prove presence(script, zone, track)[at]
}
