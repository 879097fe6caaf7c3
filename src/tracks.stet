// One animal's fixes, in the order that they were taken.
import ./geometry { FinePoint }

// `line` is where the file has this fix, for messages.
pub data Fix { time: Moment, point: FinePoint, line: Int }

pub type Track { pub readonly animal: Text, pub readonly fixes: List<Fix> }
  claim every i in 1..@fixes.size { @fixes[i - 1].time < @fixes[i].time }

pub proof fn times_rise(track: Track) {
  claim every later in 0..track.fixes.size {
    every earlier in 0..later { track.fixes[earlier].time < track.fixes[later].time }
  }
}

// Two fixes that put an animal in different places at once.
pub data Conflict { first: Fix, second: Fix }

// Takes the fixes in any order. One that's repeated counts once.
pub fn Track.new(animal: Str, take fixes: List<Fix>) -> Track {
  // No fix is made up, and none is lost.
  claim if succeeds {
    result.animal == animal and every kept in result.fixes { (old fixes).has(kept) }
  }

  claim if succeeds {
    every fix in old fixes {
      result.fixes.any(kept => kept.time == fix.time and kept.point == fix.point)
    }
  }

  claim if fails Conflict(conflict) {
    (old fixes).has(conflict.first)
      and (old fixes).has(conflict.second)
      and conflict.first.time == conflict.second.time
      and conflict.first.point != conflict.second.point
  }

  fixes.sort_by(fix => fix.time)
  var distinct = List<Fix>()
  distinct.reserve(fixes.size)
  for fix in fixes {
    if distinct.last() is some(previous) and previous.time == fix.time {
      if previous.point != fix.point { fail Conflict { first: previous, second: fix } }
    } else {
      distinct.push(fix)
    }
  }

  Track { animal, fixes: distinct }
}

// What one row of a file says. It doesn't depend on where the row is.
pub data Sighting { animal: Text, time: Moment, point: FinePoint }

pub spec fn is_fix_of(sighting: Sighting, animal: [u8], fix: Fix) -> Bool {
  sighting.animal == animal and sighting.time == fix.time and sighting.point == fix.point
}

pub spec fn are_in_order(tracks: [Track]) -> Bool {
  every later in 0..tracks.size {
    every earlier in 0..later { tracks[earlier].animal < tracks[later].animal }
  }
}

// Whether each sighting is in its own animal's one track, and the tracks hold nothing else.
pub spec fn are_tracks_of(tracks: [Track], sightings: [Sighting]) -> Bool {
  is_none_made_up = every track in tracks {
    track.fixes.size > 0 and every fix in track.fixes {
      any sighting in sightings { is_fix_of(sighting, track.animal, fix) }
    }
  }

  is_none_lost = every sighting in sightings {
    any track in tracks {
      any fix in track.fixes { is_fix_of(sighting, track.animal, fix) }
    }
  }

  are_in_order(tracks) and is_none_made_up and is_none_lost
}

// Whether some animal is in two places at once.
pub spec fn has_conflict(sightings: [Sighting]) -> Bool {
  any a in sightings {
    any b in sightings {
      a.animal == b.animal and a.time == b.time and a.point != b.point
    }
  }
}
