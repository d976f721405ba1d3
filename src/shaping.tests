import random
import ./fixtures {
  cotton, flat_12, flat_bed, merino_job, merino, notation, square, square_job, through,
}
import ./machine { Machine }
import ./model { cast_off_steps }
import ./pattern { Pattern, RowRange }
import ./swatch { Swatch }

fn written(job: Job) -> Text { notation(plan(job).instructions) }

test "a straight edge is one instruction, and departs by what was rounded off" {
  job = square_job([(0, 50.3), (40.2, 50.3)])
  expect written(job) == "1x(40:0)"
  expect plan(job).height_mm == 40
  expect plan(job).departure == Departure { mm: 0.3, from_row: 1, to_row: 2 }
}

test "a sleeve's increases are spread evenly" {
  job = square_job([(0, 30), (160, 50)])
  expect written(job) == "1x(4:1) 19x(8:1) 1x(4:0)"
  expect plan(job).departure.mm == 0.5
}

test "a slope at the machine's limit uses every shaping row" {
  expect written(square_job([(0, 50), (20, 60)])) == "10x(2:1)"
  expect written(square_job([(0, 60), (20, 30)])) == "10x(2:-3)"
}

test "a sharp tip is knitted, unless leaving it off is closer to the outline" {
  expect written(square_job([(0, 50), (20, 60), (40, 50)])) == "10x(2:1) 10x(2:-1)"

  // Two rows of 60 stitches would end 3 mm outside this one.
  lopsided = square_job([(0, 50), (20, 60), (40, 30)])
  expect written(lopsided) == "9x(2:1) 1x(4:-3) 8x(2:-3) 1x(2:-2)"
  expect plan(lopsided).departure.mm == 2
}

test "whole repeats are removed, down to the edge stitches" {
  job = square_job([(0, 14), (32, 2)], Pattern { repeat: 3, edge_stitches: 2 })
  expect written(job) == "1x(4:-3) 3x(8:-3) 1x(4:0)"
  expect plan(job).final_stitches == 2
}

test "increases that a cuff forbids are made up above it, and the departure shows that" {
  cuff = Pattern { forbidden_rows: [RowRange { from: 1, to: 15 }] }
  job = square_job([(0, 50), (40, 60)], cuff)
  expect written(job) == "1x(16:1) 7x(2:1) 2x(4:1) 1x(2:0)"
  expect plan(job).departure == Departure { mm: 4, from_row: 1, to_row: 16 }
}

test "a steep slope is refused, though the piece has rows to spare" {
  job = square_job([(0, 50), (100, 50), (110, 56), (200, 56)])
  expect plan(job) fails :too_steep(:own_rows, Slope { needed: 6, possible: 5, .. })
}

test "a width has to fit between the edge stitches and the bed" {
  expect plan(square_job([(0, 200.49), (9, 200.49)])).cast_on == 200
  expect plan(square_job([(0, 200), (9, 200.5), (20, 200)])) fails :too_wide(_, 201)
  expect plan(square_job([(0, 4), (20, 0.49)])) fails :too_narrow(_)
  expect plan(square_job([(0, 9), (20, 3)], Pattern { edge_stitches: 4 })) fails :too_narrow(_)
}

test "edge stitches can be knitted alone, even if one repeat is wider than the bed" {
  job = Job {
    outline: through([(0, 0), (0.5, 0.02)]),
    swatch: Swatch { stitches: 151, rows: 1, washed_width_mm: 1, washed_height_mm: 1 },
    machine: Machine { needles: 1, max_increase: 0, max_decrease: 0, shaping_interval: 1 },
    pattern: Pattern { repeat: 5, edge_stitches: 1 },
  }

  expect written(job) == "1x(1:0)"
}

test "a piece has from 1 to 10,000 rows" {
  expect plan(square_job([(0, 9), (0.49, 9)])) fails :too_short
  expect written(square_job([(0, 9), (0.5, 9)])) == "1x(1:0)"

  longest = square_job([(0, 9), (10_000, 9)])
  expect written(longest) == "1x(10000:0)"
  expect plan(Job { ..longest, swatch: Swatch { ..square, rows: 101 } }) fails :too_long(10_100)
}

test "a cast-off isn't counted with a decrease of the same size" {
  job = merino_job("0,200 50,200 50,190 100,190 100,180* 150,180")
  expect written(job) == "1x(20:-3) 1x(20:-3*) 1x(20:0)"
  expect plan(job).departure.mm == 0
}

test "a cast-off departs by how far its row is from its marks, and not sideways" {
  expect plan(merino_job("0,200 101,200 101,190* 200,190")).departure
    == Departure { mm: 1, from_row: 40, to_row: 40 }

  // A level step at height 0 is below the knitting, but a cast-off has to wait for a row.
  expect plan(merino_job("0,200 0,190* 200,190")).departure
    == Departure { mm: 5, from_row: 2, to_row: 2 }
}

test "two cast-offs that share a row make one step" {
  expect written(merino_job("0,200 99,200 99,197* 101,197 101,190* 200,190"))
    == "1x(40:-3*) 1x(40:0)"
}

test "marks that would remove nothing change nothing" {
  expect plan(merino_job("0,200 101,201 102,198.5* 200,180"))
    == plan(merino_job("0,200 101,201 102,198.5 200,180"))
}

test "a cast-off in a piece with no permitted row is too steep, with any tolerance" {
  job = merino_job("0,200 100,200 100,170* 200,170", [(1, 80)])
  expect plan(job) fails :too_steep(:no_permitted_row, Slope { needed: 9, possible: 0, .. })
  expect plan(job, 10_000) fails :too_steep(:no_permitted_row, Slope { needed: 9, possible: 0, .. })
}

test "a line in two spans is measured from the cast-off that's next to it" {
  machine = Machine { ..flat_12, max_increase: 10, max_decrease: 10, max_cast_off: 40 }
  points = "0,200 100,200 100,190* 105,190 105,170* 110,140 115,170 200,170"
  job = merino_job(points, [(20, 45)], machine)
  expect notation(plan(job, 30).instructions) == "1x(46:-9*) 1x(34:0)"
  expect plan(job, 30).departure == Departure { mm: 30, from_row: 20, to_row: 46 }
}

test "of a step and a line in its span that depart alike, the one with the lower rows is named" {
  machine = Machine { ..flat_12, max_cast_off: 40 }
  notched = merino_job("0,200 100,200 100,170* 110,150 120,170 200,170", [(30, 47)], machine)
  expect plan(notched, 20).departure == Departure { mm: 20, from_row: 30, to_row: 48 }

  bulging = merino_job("0,200 100,200 110,220 120,200 120,170* 200,170", [(41, 60)], machine)
  expect plan(bulging, 20).departure == Departure { mm: 20, from_row: 40, to_row: 40 }
}

// README.md gives this as the way to make linked pieces match.
test "a cast-off between the widths of two whole counts removes just their difference" {
  swatch = each(merino, cotton)
  pattern = Pattern { repeat: each(1, 2, 8), edge_stitches: each(0, 3) }
  for repeats in 1..40 {
    narrow = pattern.edge_stitches + repeats * pattern.repeat
    (from, to) = (width_for(swatch, narrow + 8), width_for(swatch, narrow))
    job = Job { ..merino_job("0,{from} 380,{from} 380,{to}* 500,{to}"), swatch, pattern }
    expect cast_off_steps(plan(job)).map(step => step.1) == [8]
  }
}

fn width_for(swatch: Swatch, stitches: Int) -> Millimetres {
  (swatch.washed_width_mm * stitches).div(swatch.stitches, :half_up)
}

// README.md gives this as the way to mark a curve.
test "a round neck gets a plan if its marks stop at the first line that's too gentle for one" {
  var rng = random.new(17), squeezed_count = 0
  for _ in 0..500 {
    (depth, width) = (60 + rng.below(60), 60 + rng.below(40))
    neck = round_neck(depth, width, lines: 6 + rng.below(19))
    _ = plan(merino_job(neck.join(" "))) catch refusal {
      expect refusal is :too_steep(:two_cast_offs, _)
      squeezed_count += 1
    }

    gentle = neck[2..].find_where(point => not point.ends_with("*")) else panic("it ends upright")
    (flat, steep) = (neck[..2 + gentle].join(" "), neck[2 + gentle..].join(" "))
    expect plan(merino_job("{flat} {steep.replace("*", "")}")).departure.mm < 10
  }

  expect squeezed_count > 10
}

// A quarter of an ellipse, measured to the millimetre, and marked wherever a mark is allowed.
fn round_neck(depth: Int, width: Int, lines: Int) -> List<Text> {
  var points: List<Text> = ["0,200", "480,200"], last = (480, 200)
  for line in 1..=lines {
    angle = (90.0 * F64(line) / F64(lines)).to_radians()
    up = 480 + (F64(depth) * (1.0 - angle.cos())).round().to_int_clamped(0, depth)
    across = 200 - (F64(width) * angle.sin()).round().to_int_clamped(0, width)
    if up == last.0 and line > 1 { continue }
    star = if last.1 - across >= up - last.0 { "*" } else { "" }
    points.push("{up},{across}{star}")
    last = (up, across)
  }

  points
}
