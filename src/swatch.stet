// A washed swatch, which converts millimetres into stitches and rows.
import json { Json }

pub type Millimetres = Decimal(2)
pub type Length = Millimetres where 0 <= it <= 10_000

pub type SwatchCount = Int where 1 <= it <= 1000
pub type SwatchLength = Millimetres where 1 <= it <= 10_000

// How many stitches and rows were knitted, and what they measured after washing.
pub data Swatch is Json {
  stitches: SwatchCount,
  rows: SwatchCount,
  washed_width_mm: SwatchLength,
  washed_height_mm: SwatchLength,
}

pub fn Swatch.nearest_rows(self, height: Length) -> Size {
  // After washing, that many rows are within half a row of the height. A tie goes to the longer
  // piece.
  spec excess = result * @washed_height_mm.units - height.units * @rows
  claim -@washed_height_mm.units < 2 * excess <= @washed_height_mm.units

  (2 * height.units * @rows + @washed_height_mm.units) / (2 * @washed_height_mm.units)
}

pub inline fn Swatch.height_of(self, rows: Size) -> Millimetres {
  // It's what that many rows measure after washing, to the nearest hundredth.
  claim 2 * (result.units * @rows - rows * @washed_height_mm.units).abs() <= @rows

  (@washed_height_mm * rows).div(@rows, :half_up)
}

// ## Ticks
// Positions are compared in ticks, which keeps the arithmetic exact. A tick is small enough that a
// hundredth of a millimetre, and a stitch or a row, are both a whole number of them. Ticks across
// the fabric and ticks up it aren't the same size.

pub fn Swatch.width_ticks(self, width: Length) -> Int { width.units * @stitches }
pub fn Swatch.height_ticks(self, height: Length) -> Int { height.units * @rows }
pub fn Swatch.stitch_ticks(self) -> Int { @washed_width_mm.units }
pub fn Swatch.row_ticks(self) -> Int { @washed_height_mm.units }

pub fn Swatch.width_in_mm(self, ticks: Int) -> Millimetres {
  // It rounds up, so that a departure is never understated.
  claim (result.units - 1) * @stitches < ticks <= result.units * @stitches

  Millimetres.units(ticks.ceil_div(@stitches))
}

pub fn Swatch.height_in_mm(self, ticks: Int) -> Millimetres {
  claim (result.units - 1) * @rows < ticks <= result.units * @rows

  Millimetres.units(ticks.ceil_div(@rows))
}
