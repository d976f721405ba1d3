// Why an instruction that is made of single runs has no rhythm in it.
part of instructions

// Whether a choice writes the run at `at` alone, or else a group that comes twice there.
spec fn Choice.can_start(self, runs: [Run], choices: [Choice], at: Int) -> Bool {
  0 <= at < @end <= runs.size < choices.size
    and 0 <= @entries <= runs.size - at
    and if @end == at + 1 {
      @size == 1 and @entries == 1 + choices[at + 1].entries
    } else {
      comes_twice(runs, at, @size) and at + 2 * @size <= @end
    }
}

// Whether it would save nothing to work a group of `smallest` runs or more twice instead.
spec fn Choice.beats_groups_from(
  self,
  runs: [Run],
  choices: [Choice],
  at: Int,
  smallest: Int,
) -> Bool {
  runs.size < choices.size and every size in smallest..17 {
    if comes_twice(runs, at, size) { @entries <= size + choices[at + 2 * size].entries }
  }
}

spec fn are_choices_from(runs: [Run], choices: [Choice], start: Int) -> Bool {
  0 <= start
    and choices.size == runs.size + 1
    and choices[runs.size].entries == 0
    and every at in start..runs.size {
      choices[at].can_start(runs, choices, at)
        and choices[at].beats_groups_from(runs, choices, at, 1)
    }
}

spec fn saves_nothing(choices: [Choice], start: Int, end: Int) -> Bool {
  0 <= start <= end < choices.size
    and every at in start..end + 1 { choices[at].entries == choices[end].entries + end - at }
}

proof fn part_has_no_rhythm(runs: [Run], choices: [Choice], start: Int, end: Int) {
  require are_choices_from(runs, choices, 0) and saves_nothing(choices, start, end)
  claim has_no_rhythm(runs[start..end])
}
