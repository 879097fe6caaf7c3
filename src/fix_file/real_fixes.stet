// Gathers the fixes that have a position, and makes them into a track for each animal.
import ../tracks {
  Conflict, Fix, Sighting, Track, are_in_order, are_tracks_of, has_conflict, is_fix_of,
}
import ./messages { describe_conflict }

pub type RealFixes {
  by_animal: Map<Text, List<Fix>>,
  pub readonly sightings: ProofOnly<List<Sighting>>,  // What each of them has said.
}
  claim are_grouped(@by_animal, @sightings)
  claim every animal: Text {
    (@by_animal.get(animal)?.size else 0) == count_sightings(@sightings, animal)
  }

pub spec fn count_sightings(sightings: [Sighting], animal: Text) -> Int {
  sightings.count(sighting => sighting.animal == animal)
}

spec fn are_grouped(by_animal: Map<Text, List<Fix>>, sightings: [Sighting]) -> Bool {
  is_none_made_up = every animal, fixes in by_animal {
    fixes.size > 0 and every fix in fixes {
      any sighting in sightings { is_fix_of(sighting, animal, fix) }
    }
  }

  is_none_lost = every sighting in sightings {
    by_animal.get(sighting.animal) is some(fixes)
      and any fix in fixes { is_fix_of(sighting, sighting.animal, fix) }
  }

  is_none_made_up and is_none_lost
}

pub fn RealFixes.new() -> RealFixes {
  claim result.sightings.size == 0

  RealFixes { by_animal: Map(), sightings: proof_only([]) }
}

pub inline fn RealFixes.add(edit self, animal: Str, fix: Fix) {
  claim @sightings == old @sightings + [Sighting { animal, time: fix.time, point: fix.point }]

  @by_animal.get_or_insert(animal, []).push(fix)
  @sightings = proof_only(@sightings + [Sighting { animal, time: fix.time, point: fix.point }])
}

// This includes repeats.
pub fn RealFixes.count(self, animal: Text) -> Size {
  claim result == count_sightings(@sightings, animal)

  @by_animal.get(animal)?.size else 0
}

// Returns the tracks in order of the animals' names.
pub fn RealFixes.finish(take self) -> List<Track> {
  claim if succeeds { are_tracks_of(result, old @sightings) }
  claim fails == has_conflict(old @sightings)

  into_tracks(take @by_animal)
}

// Each animal's rows are freed as soon as its track is made.
fn into_tracks(take by_animal: Map<Text, List<Fix>>) -> List<Track> {
  claim if succeeds { are_in_order(result) }
  claim if succeeds {
    every track in result {
      (old by_animal).get(track.animal) is some(fixes) and is_track_of(track, fixes)
    }
  }

  claim if succeeds {
    every animal, _ in old by_animal {
      any track in result { track.animal == animal }
    }
  }

  claim if fails {
    any _, fixes in old by_animal {
      any a in fixes {
        any b in fixes { a.time == b.time and a.point != b.point }
      }
    }
  }

  var all = List<Track>()
  for animal, fixes in take by_animal {
    all.push(Track(animal, fixes) catch Conflict(conflict) {
      fail describe_conflict(animal, conflict)
    })
  }

  all.sort_by(track => track.animal[..])
  all
}

spec fn is_track_of(track: Track, fixes: [Fix]) -> Bool {
  (every kept in track.fixes { fixes.has(kept) }) and every fix in fixes {
    any kept in track.fixes { kept.time == fix.time and kept.point == fix.point }
  }
}
