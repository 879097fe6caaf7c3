// Counts the rows that have no position, for each animal.
import ../tracks { Sighting }
import ./real_fixes { RealFixes, count_sightings }

pub type FailedFixes {
  by_animal: Map<Text, Int>,
  pub readonly animals: ProofOnly<List<Text>>,  // The animal of each of them.
}
  claim every animal: Text { (@by_animal.get(animal) else 0) == @animals.count_of(animal) }
  claim every _, failed in @by_animal { failed > 0 }
  claim every animal in @animals { @by_animal.has(animal) }

pub fn FailedFixes.new() -> FailedFixes {
  claim result.animals.size == 0

  FailedFixes { by_animal: Map(), animals: proof_only([]) }
}

pub inline fn FailedFixes.add(edit self, animal: Str) {
  claim @animals == old @animals + [Text(animal)]

  @by_animal.get_or_insert(animal, 0) += 1
  @animals = proof_only(@animals + [Text(animal)])
}

// How many of an animal's rows had no position. Both numbers include repeats.
pub data Tally { animal: Text, failed: Int, rows: Int }

// Whether there's one true tally for each animal that has failed fixes, in order of their names.
pub spec fn are_tallies_of(tallies: [Tally], failures: [Text], sightings: [Sighting]) -> Bool {
  is_each_true = every tally in tallies {
    tally.failed > 0
      and tally.failed == failures.count_of(tally.animal)
      and tally.rows == tally.failed + count_sightings(sightings, tally.animal)
  }

  is_none_missing = every animal in failures {
    any tally in tallies { tally.animal == animal }
  }

  are_sorted = every later in 0..tallies.size {
    every earlier in 0..later { tallies[earlier].animal < tallies[later].animal }
  }

  is_each_true and is_none_missing and are_sorted
}

pub fn FailedFixes.tallies(self, real: RealFixes) -> List<Tally> {
  claim are_tallies_of(result, @animals, real.sightings)

  @by_animal.keys().sorted().map(animal => {
    failed = @by_animal[animal]
    Tally { animal, failed, rows: failed + real.count(animal) }
  })
}
