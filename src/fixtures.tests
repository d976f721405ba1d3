import json
import ./instructions { Instruction, Run }
import ./job { Job }
import ./machine { Machine }
import ./outline { Outline, Part, Point }
import ./pattern { Pattern, Row, RowRange }
import ./shaping { Plan }
import ./swatch { Length, Millimetres, Swatch }

// A stitch is 1 mm wide and a row is 1 mm high, so a test's measurements are also its counts.
pub const square = Swatch { stitches: 100, rows: 100, washed_width_mm: 100, washed_height_mm: 100 }

pub const flat_bed = Machine { needles: 200, max_increase: 1, max_decrease: 3, shaping_interval: 2 }

// These are in the example catalog.
pub const merino = Swatch { stitches: 60, rows: 80, washed_width_mm: 200, washed_height_mm: 200 }

pub const cotton = Swatch { stitches: 60, rows: 80, washed_width_mm: 214.5, washed_height_mm: 187 }

const flat_7 = Machine {
  needles: 350,
  max_increase: 1,
  max_decrease: 3,
  max_cast_off: 40,
  shaping_interval: 2,
}

pub const flat_12 = Machine { needles: 600, max_increase: 4, max_decrease: 4, shaping_interval: 1 }

// Makes an outline from pairs of a height and a width.
pub fn through(points: [(Length, Length)]) -> Outline {
  points.map(((height_mm, width_mm)) => Point { height_mm, width_mm })
}

// Draws a straight line as evenly spaced points, each rounded to a hundredth.
pub fn line(from: (Length, Length), to: (Length, Length), points: Size) -> List<(Length, Length)> {
  List.filled_by(points, i => {
    (part_way(from.0, to.0, i, points - 1), part_way(from.1, to.1, i, points - 1))
  })
}

fn part_way(from: Length, to: Length, done: Int, parts: Int) -> Length {
  Length.units((2 * (from.units * (parts - done) + to.units * done) + parts) / (2 * parts))
}

// The only part of an outline that has no cast-off, on the square swatch.
pub fn whole_part(outline: Outline, permitted_rows: [Int], rows: Int) -> Part {
  top = (rows + 1) * square.row_ticks()
  Part { first: 0, last: outline.size - 1, bottom: 0, top, start: 0, end: permitted_rows.size }
}

pub fn forbidding(from: Row, to: Row) -> Pattern {
  Pattern { forbidden_rows: [RowRange { from, to }] }
}

pub fn square_job(
  points: [(Length, Length)],
  pattern: Pattern = Pattern {},
  machine: Machine = flat_bed,
) -> Job {
  Job { outline: through(points), swatch: square, machine, pattern }
}

// Takes points as in "0,200 100,200 100,170* 200,170", where a star marks a cast-off. Each of
// `bands` is the first and the last of some forbidden rows.
pub fn merino_job(points: Str, bands: [(Row, Row)] = [], machine: Machine = flat_7) -> Job {
  outline = points.words().map(word => read_point(word) else panic("a point is mistyped"))
  pattern = Pattern { forbidden_rows: bands.map(((from, to)) => RowRange { from, to }) }
  Job { outline, swatch: merino, machine, pattern }
}

fn read_point(word: Str) -> Point? {
  (height, width) = word.trim_suffix("*").cut(',')
  Point {
    height_mm: try json.try_decode<Length>(height),
    width_mm: try json.try_decode<Length>(try width),
    cast_off: word.ends_with("*"),
  }
}

// A plan's rows, cast-on, final count and departure.
pub fn summary(planned: Plan) -> (Int, Int, Int, Millimetres) {
  (planned.rows, planned.cast_on, planned.final_stitches, planned.departure.mm)
}

// Writes instructions as in "3x[2x(6:1) 1x(8:1)] 1x(4:0)", where a step is "rows:change". A star
// marks a cast-off.
pub fn notation(instructions: [Instruction]) -> Text {
  groups = instructions.map(instruction => {
    runs = instruction.runs.map(run => run_notation(run)).join(" ")
    if instruction.times == 1 { runs } else { "{instruction.times}x[{runs}]" }
  })

  groups.join(" ")
}

fn run_notation(run: Run) -> Text {
  star = if run.cast_off { "*" } else { "" }
  "{run.times}x({run.rows}:{run.change}{star})"
}
