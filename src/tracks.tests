import ./geometry { Number }
import ./points { at }

fn fix(minute: Int, x: Int, line: Int) -> Fix {
  Fix { time: Moment.epoch() + minute * 1m, point: at(Number(x), 0).fine(), line }
}

test "fixes are put in order of time, and a repeat counts once" {
  track = Track("elk", [
    fix(30, 1, line: 2),
    fix(-10, 2, line: 3),
    fix(30, 1, line: 4),
    fix(20, 1, line: 5),
  ])
  expect track.fixes.map(kept => kept.line) == [3, 5, 2]
}

test "an animal can't be in two places at once" {
  expect Track("elk", [
    fix(30, 1, line: 2),
    fix(10, 1, line: 3),
    fix(30, 2, line: 4),
  ]) fails Conflict { first: fix(30, 1, line: 2), second: fix(30, 2, line: 4) }
}
