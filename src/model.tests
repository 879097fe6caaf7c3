// A slow model of the spec, which calls none of the program's code. Its world is a small grid, so
// that fixes often land on a boundary, and the grid is laid on the map at coordinates that floating
// point can't hold.

pub type Step = Int where 0 <= it <= 4
type Minute = Int where 0 <= it <= 15
pub type Reach = Int where 1 <= it <= 3
pub type Line = Int where 0 <= it <= 6
pub data Spot { x: Line, y: Line }

// Where the grid starts, and how far apart its lines are, in billionths.
pub table Grid | x: Int                     | y: Int                   | step: Int {
  utm          | 500_000_000_000_000        | 4_100_000_000_000_000    | 100_000_000
  around_zero  | -300_000_000               | -250_000_000             | 100_000_000
  far_corner   | -1_000_000_000_000_000_000 | 999_999_999_999_999_989  | 1
  whole_map    | -1_000_000_000_000_000_000 | -650_000_000_000_000_011 | 150_000_000_000_000_001
}

pub type Area =
  | disk(center: Spot, radius: Step)
  | box(corner: Spot, width: Step, height: Step)  // Each side is one step longer than this.
  | wedge(corner: Spot, side: Step)  // The lower left half of such a box, when it's square.
  | star(reaches: [Reach; 8])  // How far it reaches from (3, 3), at each point of the compass.
  | skyline(heights: [Reach; 6])  // Columns side by side, each twice this high.
  | either(Area, Area)
  | both(Area, Area)
  | except(Area, Area)

const compass = [(1, 0), (1, 1), (0, 1), (-1, 1), (-1, 0), (-1, -1), (0, -1), (1, -1)]

fn tip(reaches: [Reach; 8], direction: Int) -> (Int, Int) {
  (east, north) = compass[direction % 8]
  (3 + east * reaches[direction % 8], 3 + north * reaches[direction % 8])
}

// How far a fix is from its spot, in the twentieth decimal place.
pub type Hair = Int where -1 <= it <= 1
pub data Nudge { x: Hair = 0, y: Hair = 0 }

// The model counts this many hairs to a step. There are really far more, but on so small a grid,
// that moves no fix across a boundary.
const hairs = 1000

fn is_left_or_on(x: Int, y: Int, from: (Int, Int), to: (Int, Int)) -> Bool {
  (to.0 - from.0) * (y - from.1 * hairs) >= (to.1 - from.1) * (x - from.0 * hairs)
}

pub fn covers(area: Area, spot: Spot, nudge: Nudge = Nudge {}) -> Bool {
  (x, y) = (spot.x * hairs + nudge.x, spot.y * hairs + nudge.y)
  match area {
    :disk(center, radius) =>
      (x - center.x * hairs).pow(2) + (y - center.y * hairs).pow(2) <= (radius * hairs).pow(2)
    :box(corner, width, height) => 0 <= x - corner.x * hairs <= (width + 1) * hairs
      and 0 <= y - corner.y * hairs <= (height + 1) * hairs
    :wedge(corner, side) => x >= corner.x * hairs
      and y >= corner.y * hairs
      and x + y <= (corner.x + corner.y + side + 1) * hairs
    :star(reaches) => any direction in 0..8 {
      (a, b) = (tip(reaches, direction), tip(reaches, direction + 1))
      is_left_or_on(x, y, (3, 3), a)
        and is_left_or_on(x, y, a, b)
        and is_left_or_on(x, y, b, (3, 3))
    }
    :skyline(heights) => any column, height in heights {
      column * hairs <= x <= (column + 1) * hairs and 0 <= y <= 2 * height * hairs
    }
    :either(a, b) => covers(a, spot, nudge) or covers(b, spot, nudge)
    :both(a, b) => covers(a, spot, nudge) and covers(b, spot, nudge)
    :except(a, b) => covers(a, spot, nudge) and not covers(b, spot, nudge)
  }
}

fn decimal_text(billionths: Int, hair: Int = 0) -> Text {
  units = i128(billionths) * 100_000_000_000 + hair
  sign = if units < 0 { "-" } else { "" }
  one: i128 = 100_000_000_000_000_000_000
  "{sign}{units.abs() / one}.{"{one + units.abs() % one}"[1..]}".without_trailing_zeros()
}

pub fn Grid.position(self, x: Int, y: Int, nudge: Nudge = Nudge {}) -> Text {
  "{decimal_text(@x + x * @step, nudge.x)},{decimal_text(@y + y * @step, nudge.y)}"
}

// Some grids begin at the west edge of the map.
pub fn Grid.is_off_map(self, spot: Spot, nudge: Nudge) -> Bool {
  @x + spot.x * @step == -1_000_000_000_000_000_000 and nudge.x < 0
}

fn Grid.polygon(self, corners: [(Int, Int)]) -> Text {
  "polygon({corners.map(((x, y)) => "({@position(x, y)})").join(", ")})"
}

// `chain` is the operator that follows, which needs no parentheses if this area has it too.
pub fn Grid.source(self, area: Area, chain: Str = "") -> Text {
  match area {
    :disk(center, radius) =>
      "circle(({@position(center.x, center.y)}), {decimal_text(radius * @step)})"
    :box(Spot { x, y }, width, height) => {
      (right, top) = (x + width + 1, y + height + 1)
      @polygon([(x, y), (right, y), (right, top), (x, top)])
    }
    :wedge(Spot { x, y }, side) => @polygon([(x, y), (x, y + side + 1), (x + side + 1, y)])
    // This repeats its first corner at the end.
    :star(reaches) => @polygon(List.filled_by(9, direction => tip(reaches, direction)))
    :skyline(heights) => {
      // This repeats a corner between two columns of one height.
      roof = List.filled_by(12, i => ((i + 1) / 2, 2 * heights[i / 2]))
      @polygon(roof + [(6, 0), (0, 0)])
    }
    :either(a, b) => @operation(a, "union", b, chain)
    :both(a, b) => @operation(a, "intersect", b, chain)
    :except(a, b) => @operation(a, "minus", b, chain)
  }
}

fn Grid.operation(self, a: Area, operator: Str, b: Area, chain: Str) -> Text {
  text = "{@source(a, chain: operator)} {operator} {@source(b)}"
  if operator == chain { text } else { "({text})" }
}

const second = 1_000_000
const minute = 60 * second
const hour = 60 * minute
const day = 24 * hour

// The time between two ticks of the collars, in microseconds.
pub table Pace | micros: Int {
  microsecond  | 1
  milliseconds | 250_500
  minute       | minute
  hours        | 7 * hour + 1
  over_a_day   | 25 * hour
  weeks        | 40 * day + 1_500_000
}

// The first tick is three ticks before the midnight that ends this day of this year, in UTC.
pub table Start | year: Int | day_of_year: Int {
  spring        | 2026      | 121
  leap_day      | 2028      | 59
  no_leap_day   | 2100      | 59
  epoch         | 1969      | 365
  first_years   | 1         | 1
  last_years    | 9997      | 365
}

pub table Offset | text: Str | minutes: Int {
  utc            | "Z"       | 0
  zero           | "+00:00"  | 0
  nepal          | "+05:45"  | 345
  newfoundland   | "-03:30"  | -210
  kiribati       | "+14:00"  | 840
}

fn month_lengths(year: Int) -> [Int; 12] {
  is_leap = year % 4 == 0 and (year % 100 != 0 or year % 400 == 0)
  [31, if is_leap { 29 } else { 28 }, 31, 30, 31, 30, 31, 31, 30, 31, 30, 31]
}

// Writes `amount / unit` with no more decimal places than it needs. The unit is a power of ten.
fn in_units(amount: Int, unit: Int) -> Text {
  "{amount / unit}.{"{unit + amount % unit}"[1..]}".without_trailing_zeros()
}

// Walks through the calendar from the year before the start.
fn Start.timestamp(self, micros: Int, offset: Offset = :utc) -> Text {
  var year = @year - 1, month = 0
  var left = (month_lengths(year).sum() + @day_of_year) * day + micros + offset.minutes * minute
  while left >= month_lengths(year)[month] * day {
    left -= month_lengths(year)[month] * day
    (year, month) = if month == 11 { (year + 1, 0) } else { (year, month + 1) }
  }

  date = "{year.zero_pad(4)}-{(month + 1).zero_pad(2)}-{(left / day + 1).zero_pad(2)}"
  clock = "{(left % day / hour).zero_pad(2)}:{(left % hour / minute).zero_pad(2)}"
  seconds = in_units(100 * second + left % minute, second)[1..]
  "{date}T{clock}:{seconds}{offset.text}"
}

fn length_text(micros: Int) -> Text {
  if 0 < micros < 1000 { return "{micros}µs" }
  if 0 < micros < second { return "{in_units(micros, 1000)}ms" }
  hours = if micros >= hour { "{micros / hour}h" } else { "" }
  minutes = if micros >= minute { "{micros % hour / minute}m" } else { "" }
  "{hours}{minutes}{in_units(micros % minute, second)}s"
}

pub type Animal = bear | elk
pub type Tick = Int where 0 <= it <= 15

// A script and a file of fixes.
pub data Survey {
  grid: Grid,
  north: Area,
  south: Area,
  start: Start,
  pace: Pace,
  gap_ticks: Step,
  is_gap_short: Bool,  // The gap is a microsecond less than its ticks.
  sightings: List<(Animal, Tick, Spot, Offset)>,
}

fn Survey.max_gap(self) -> Int { max(@gap_ticks * @pace.micros - Int(@is_gap_short), 0) }
fn Survey.micros_at(self, tick: Int) -> Int { (tick - 3) * @pace.micros }

// A second sighting at the same tick is written as a repeat of the first.
fn Survey.spot_at(self, animal: Animal, tick: Int) -> Spot? {
  (try @sightings.first_where(sighting => sighting.0 == animal and sighting.1 == tick)).2
}

pub fn Survey.script(self) -> Text {
  gap = @max_gap()
  """
    max_gap = {gap / day}d{gap % day / hour}h{gap % hour / minute}m{in_units(gap % minute, second)}s
    shape north = {@grid.source(@north)}
    zone south = {@grid.source(@south)}
    zone rest = north minus south
    """
}

pub fn Survey.fixes(self, is_reversed: Bool) -> Text {
  var lines = @sightings.map(((animal, tick, _, offset)) => {
    spot = @spot_at(animal, tick) else panic("this sighting is at that tick")
    "{animal.name},{@start.timestamp(@micros_at(tick), offset)},{@grid.position(spot.x, spot.y)}\n"
  })

  if is_reversed { lines.reverse() }
  "animal,time,x,y\n" + lines.join("")
}

// How an export writes a row, and what it has after that row.
pub data Quirks { drops_seconds: Bool, drops_offset: Bool, after: Filler }
pub type Filler = nothing | blank(cells: Step) | failed(Animal, Tick, x: Missing, y: Missing)

pub table Missing | text: Str {
  empty           | ""
  space           | " "
  upper           | "NA"
  lower           | "na"
}

// The survey's fixes as a collar's maker might write them. The rows take the quirks in turn.
pub data Export { survey: Survey, offset: Offset, quirks: [Quirks; 5] }

pub fn Export.options(self) -> Text {
  "--animal tag --time Taken --x EAST --y x --offset {@offset.text} --skip-failed"
}

fn Export.timestamp(self, tick: Int, own: Offset, quirks: Quirks) -> Text {
  offset = if quirks.drops_offset { @offset } else { own }
  full = @survey.start.timestamp(@survey.micros_at(tick), offset)
  local = full[..full.size - offset.text.size].replace("T", " ")
  short = if quirks.drops_seconds { local.trim_suffix(":00") } else { local[..] }
  "{short}{if quirks.drops_offset { "" } else { offset.text }}"
}

pub fn Export.fixes(self) -> Text {
  var text = "taken,y,East,X,Tag\n"
  for row, (animal, tick, _, own) in @survey.sightings {
    spot = @survey.spot_at(animal, tick) else panic("this sighting is at that tick")
    quirks = @quirks[row % 5]
    position = @survey.grid.position(spot.x, spot.y)
    text.add("{@timestamp(tick, own, quirks)},{row},{position},{animal.name}\n")
    match quirks.after {
      :nothing => {}
      :blank(cells) => text.add(" ,".repeat(cells) + "\n")
      :failed(other, at, x, y) =>
        text.add("{@timestamp(at, own, quirks)},{row},{x.text},{y.text},{other.name}\n")
    }
  }

  text
}

pub fn Export.expected_counts(self) -> Text {
  fillers = List.filled_by(@survey.sightings.size, row => @quirks[row % 5].after)
  var text = ""
  for animal in Animal.all {
    failed = fillers.count(filler => filler is :failed(other, _, _, _) and other == animal)
    rows = failed + @survey.sightings.count(sighting => sighting.0 == animal)
    if failed > 0 {
      text.add("geofence: {animal.name}: {failed} of {rows} rows had no position\n")
    }
  }

  text
}

// Tries every stretch of an animal's fixes, and keeps each good one that no longer good one holds.
fn stretches(area: Area, max_gap: Int, fixes: [(Int, Spot)]) -> List<(Int, Int)> {
  var good = List<(Int, Int)>()
  for first in 0..fixes.size {
    for last in first..fixes.size {
      is_inside = fixes[first..last + 1].all(((_, spot)) => covers(area, spot))
      is_heard = every at in first..last { fixes[at + 1].0 - fixes[at].0 <= max_gap }
      if is_inside and is_heard { good.push((first, last)) }
    }
  }

  good.filter(((first, last)) => good.count(((from, to)) => from <= first and last <= to) == 1)
}

// Looks through all of the fixes for the nearest on each side, short of an outage.
fn estimate(from: Int, to: Int, max_gap: Int, fixes: [(Int, Spot)]) -> Int {
  times = fixes.map(((time, _)) => time)
  before = times.filter(time => from - max_gap <= time < from).max() else from
  after = times.filter(time => to < time <= to + max_gap).min() else to
  (2 * (to - from) + (from - before) + (after - to)) / 2
}

fn Survey.cells(
  self,
  headings: (Str, Str),
  has_estimate: Bool,
  length: fn(Int) -> Text,
) -> List<List<Text>> {
  var lines: List<List<Text>> = [
    ["animal", "zone", "first", "last", headings.0, "fixes", headings.1],
  ]
  for animal in Animal.all {
    var fixes = List<(Int, Spot)>()
    for tick in 0..=15 {
      if @spot_at(animal, tick) is some(spot) { fixes.push((@micros_at(tick), spot)) }
    }

    for (zone, area) in [("south", @south), ("rest", Area.except(@north, @south))] {
      for (first, last) in stretches(area, @max_gap(), fixes) {
        (from, to) = (fixes[first].0, fixes[last].0)
        lines.push([
          animal.name,
          zone,
          @start.timestamp(from),
          @start.timestamp(to),
          length(to - from),
          "{last - first + 1}",
          length(estimate(from, to, @max_gap(), fixes)),
        ])
      }
    }
  }

  if not has_estimate {
    for edit line in lines { line.truncate(6) }
  }

  lines
}

pub fn Survey.expected_csv(self, has_estimate: Bool = false) -> Text {
  @cells(("seconds", "estimated_seconds"), has_estimate, micros => in_units(micros, second))
    .map(line => line.join(",") + "\n")
    .join("")
}

pub fn Survey.expected_table(self, has_estimate: Bool = false) -> Text {
  lines = @cells(("duration", "estimate"), has_estimate, length_text)
  var text = ""
  for line in lines {
    for column, cell in line {
      width = lines.map(other => other[column].char_count()).max() else 0
      padding = " ".repeat(width - cell.char_count())
      text.add(if column < 4 { cell + padding } else { padding + cell })
      text.add(if column < line.size - 1 { "  " } else { "\n" })
    }
  }

  text
}
