// A washed swatch, which converts millimetres into stitches and rows.
import json { Json }

pub type Millimetres = Decimal(2)
pub type Length = Millimetres where 0 <= it <= 10_000

pub type SwatchCount = Int where 1 <= it <= 1000
pub type SwatchLength = Millimetres where 1 <= it <= 10_000

// How many stitches and rows were knitted, and what they measured after washing.
pub data Swatch is Json {
  stitches: SwatchCount,
  rows: SwatchCount,
  washed_width_mm: SwatchLength,
  washed_height_mm: SwatchLength,
}

// A tie goes to the longer piece.
pub fn Swatch.nearest_rows(self, height: Length) -> Size {
  // After washing, that many rows are within half a row of the height.
  claim 2 * (result * @washed_height_mm.units - height.units * @rows).abs()
    <= @washed_height_mm.units

  (2 * height.units * @rows + @washed_height_mm.units) / (2 * @washed_height_mm.units)
}
