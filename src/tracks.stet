// One animal's fixes, in the order that they were taken.
import ./geometry { Point }

// `line` is where the file has this fix, for messages.
pub data Fix { time: Moment, point: Point, line: Int }

pub type Track { pub readonly animal: Text, pub readonly fixes: List<Fix> }
  claim every i in 1..@fixes.size { @fixes[i - 1].time < @fixes[i].time }

// Two fixes that put an animal in different places at once.
pub data Conflict { first: Fix, second: Fix }

// Takes the fixes in any order. One that's repeated counts once.
pub fn Track.new(animal: Str, fixes: [Fix]) -> Track {
  // No fix is made up, and none is lost.
  claim if succeeds {
    result.animal == animal and every kept in result.fixes { fixes.has(kept) }
  }

  claim if succeeds {
    every fix in fixes {
      result.fixes.any(kept => kept.time == fix.time and kept.point == fix.point)
    }
  }

  claim if fails Conflict(conflict) {
    fixes.has(conflict.first)
      and fixes.has(conflict.second)
      and conflict.first.time == conflict.second.time
      and conflict.first.point != conflict.second.point
  }

  var distinct = List<Fix>()
  for fix in fixes.sorted_by(each => each.time) {
    if distinct.last() is some(previous) and previous.time == fix.time {
      if previous.point != fix.point { fail Conflict { first: previous, second: fix } }
    } else {
      distinct.push(fix)
    }
  }

  Track { animal, fixes: distinct }
}
