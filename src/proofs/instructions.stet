// Why an instruction that is made of single runs has no rhythm in it.
part of instructions

spec fn starts_no_rhythm(runs: [Run], at: Int) -> Bool {
  every size in 1..=16 { not comes_twice(runs, at, size) }
}

proof fn part_has_no_rhythm(runs: [Run], start: Int, end: Int) {
  require 0 <= start <= end <= runs.size and every at in start..end { starts_no_rhythm(runs, at) }
  claim has_no_rhythm(runs[start..end])
}
