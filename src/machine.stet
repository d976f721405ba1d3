// A knitting machine's limits.
import json { Json }

pub type BedSize = Int where 1 <= it <= 10_000
pub type Needles = Int where 0 <= it <= 10_000
pub type Interval = Int where 1 <= it <= 1000

pub data Machine is Json {
  needles: BedSize,
  max_increase: Needles,       // the most needles that one step can bring into work
  max_decrease: Needles,       // the most that one step can take out of work
  max_cast_off: Needles = 0,   // the most stitches that one step can cast off
  shaping_interval: Interval,  // it shapes only on rows whose number is a multiple of this
}
