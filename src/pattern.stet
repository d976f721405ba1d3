// What a stitch pattern asks of the shaping: which stitch counts it allows, and which rows.
import json { Json }
import ./machine { BedSize, Machine, Needles }
import ./swatch { Swatch }

pub const max_rows = 10_000
const max_forbidden_ranges = 1000

// Rows are numbered from 1, at the cast-on.
pub type Row = Int where 1 <= it <= max_rows

// The rows `from`, `from + interval` and so on, up to and including `to`.
pub data RowRange { from: Row, to: Row, interval: Row = 1 }
  where from <= to, "must not end before it starts"

pub RowRange is Json { interval as "every" }

pub type RowRanges = List<RowRange> where it.size <= max_forbidden_ranges

pub data Pattern is Json {
  repeat: BedSize = 1,
  edge_stitches: Needles = 0,
  forbidden_rows: RowRanges = [],
}

// ## Stitches

pub fn Pattern.stitches(self, repeats: Int) -> Int { @edge_stitches + repeats * @repeat }

// The edge stitches can be knitted alone, but a row can't be empty.
pub fn Pattern.fewest_repeats(self) -> Int {
  if @edge_stitches > 0 { 0 } else { 1 }
}

pub fn Pattern.most_repeats(self, machine: Machine) -> Int {
  (machine.needles - @edge_stitches).floor_div(@repeat)
}

// Takes a width in ticks, and gives a tie to the wider piece. The result is negative if the edge
// stitches alone are far too wide.
pub fn Pattern.nearest_repeats(self, swatch: Swatch, width: Int) -> Int {
  // After washing, that many stitches are within half a repeat of the width.
  claim 2 * (@stitches(result) * swatch.stitch_ticks() - width).abs()
    <= @repeat * swatch.stitch_ticks()

  repeat_width = @repeat * swatch.stitch_ticks()
  inside_edge = width - @edge_stitches * swatch.stitch_ticks()
  (2 * inside_edge + repeat_width).floor_div(2 * repeat_width)
}

// ## Rows
// A *shaping row* is one on which the machine can shape. It's *permitted* unless the pattern
// forbids it.

pub spec fn Pattern.permits_shaping(self, machine: Machine, row: Int) -> Bool {
  row % machine.shaping_interval == 0 and every range in @forbidden_rows {
    row < range.from or row > range.to or (row - range.from) % range.interval != 0
  }
}

pub spec fn Pattern.permitted_rows(self, machine: Machine, rows: Int) -> [Int] {
  range_list(1, rows + 1).filter(row => @permits_shaping(machine, row))
}

pub spec fn are_rising_rows(rows: [Int]) -> Bool {
  every row in rows { 1 <= row <= max_rows } and every j in 0..rows.size {
    every i in 0..j { rows[i] < rows[j] }
  }
}

// Whether just the first `count` of these rows end below a height.
pub spec fn are_rows_below(rows: [Int], row_height: Int, count: Int, height: Int) -> Bool {
  0 <= count <= rows.size
    and every i in 0..rows.size { (i < count) == (rows[i] * row_height < height) }
}

fn RowRange.has(self, row: Row) -> Bool { @from <= row <= @to and (row - @from) % @interval == 0 }

// Lists the rows of a piece on which a step may fall.
pub fn Pattern.list_permitted_rows(self, machine: Machine, rows: Row) -> List<Int> {
  claim result == @permitted_rows(machine, rows)
  claim every row in result { 1 <= row <= rows and @permits_shaping(machine, row) }
  claim every i in 1..result.size { result[i - 1] < result[i] }

  var permitted = List<Int>()
  for row in 1..rows + 1 {
    if row % machine.shaping_interval == 0 and not @forbidden_rows.any(range => range.has(row)) {
      permitted.push(row)
    }
  }

  permitted
}
