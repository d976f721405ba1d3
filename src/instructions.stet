// Steps, and the compact instructions that repeat them.
part proofs/instructions

import json { Json }

// A group of more runs would be hard to read, and slow to look for.
const max_group_size = 16

// Knit `rows` rows, and on the last of them move `change` needles. An increase is positive.
pub data Step { rows: Int, change: Int, cast_off: Bool = false }

// One step, `times` times over, as in "increase 1 every 6 rows, 4 times".
pub data Run { rows: Int, change: Int, times: Int, cast_off: Bool = false }

pub Run is Json { omits_defaults = true }

// Work all of `runs` in order, `times` times over.
pub data Instruction { times: Int, runs: List<Run> }

pub Instruction is Json { runs as "steps" }

// ## What instructions mean

pub spec fn expanded(instructions: [Instruction]) -> [Step] { steps_in(runs_in(instructions)) }

spec fn runs_in(instructions: [Instruction]) -> [Run] {
  last = instructions.last() else return []
  runs_in(instructions[..instructions.size - 1]) + repeated(last.runs, last.times)
}

spec fn steps_in(runs: [Run]) -> [Step] {
  last = runs.last() else return []
  step = Step { rows: last.rows, change: last.change, cast_off: last.cast_off }
  steps_in(runs[..runs.size - 1]) + repeated([step], last.times)
}

spec fn repeated<T: Exact>(items: [T], times: Int) -> [T] {
  if times <= 0 { [] } else { repeated(items, times - 1) + items }
}

// ## What makes them compact

// Equal steps are counted, and never written one after the other, even in different instructions.
spec fn counts_equal_steps(runs: [Run]) -> Bool {
  every run in runs { run.times >= 1 } and every i in 1..runs.size {
    runs[i - 1].rows != runs[i].rows
      or runs[i - 1].change != runs[i].change
      or runs[i - 1].cast_off != runs[i].cast_off
  }
}

// Whether the `size` runs at `at` are followed by the same ones again.
spec fn comes_twice(runs: [Run], at: Int, size: Int) -> Bool {
  0 <= at
    and 1 <= size
    and at + 2 * size <= runs.size
    and runs[at..at + size] == runs[at + size..at + 2 * size]
}

spec fn has_no_rhythm(runs: [Run]) -> Bool {
  every at in 0..runs.size {
    every size in 1..=16 { not comes_twice(runs, at, size) }
  }
}

// No instruction is idle, and one that isn't repeated has no group of up to 16 runs twice in a row,
// and is followed by one that is.
spec fn repeats_rhythms(instructions: [Instruction]) -> Bool {
  every instruction in instructions {
    not instruction.runs.is_empty()
      and (instruction.times >= 2 or (instruction.times == 1 and has_no_rhythm(instruction.runs)))
  }
    and every i in 1..instructions.size {
      instructions[i - 1].times > 1 or instructions[i].times > 1
    }
}

pub spec fn is_compact(instructions: [Instruction]) -> Bool {
  counts_equal_steps(runs_in(instructions)) and repeats_rhythms(instructions)
}

// ## Writing them

pub fn compact(steps: [Step]) -> List<Instruction> {
  claim expanded(result) == steps
  claim is_compact(result)

  group_runs(count_runs(steps))
}

fn count_runs(steps: [Step]) -> List<Run> {
  claim steps_in(result) == steps and counts_equal_steps(result)

  var runs = List<Run>()
  for at, step in steps {
    invariant steps_in(runs) == steps[..at] and counts_equal_steps(runs)

    if runs.last() is some(last)
        and last.rows == step.rows
        and last.change == step.change
        and last.cast_off == step.cast_off {
      runs[runs.size - 1].times += 1
    } else {
      runs.push(Run { rows: step.rows, change: step.change, times: 1, cast_off: step.cast_off })
    }
  }

  runs
}

fn group_runs(runs: [Run]) -> List<Instruction> {
  claim runs_in(result) == runs and repeats_rhythms(result)

  choices = best_choices(runs)
  var instructions = List<Instruction>(), done = 0
  while done < runs.size {
    // The instructions so far stand for exactly the runs that are done.
    invariant 0 <= done <= runs.size and runs_in(instructions) == runs[..done]

    // No grouping would save an entry in an unrepeated instruction that may still grow.
    invariant if instructions.last() is some(last) and last.times == 1 {
      last.runs.size <= done
        and last.runs == runs[done - last.runs.size..done]
        and saves_nothing(choices, done - last.runs.size, done)
    }

    chosen = runs[done..choices[done].end]
    best = repetition_of(chosen, choices[done].size)

    add_group(edit instructions, chosen[..best.size], best.times)
    done += best.total
    prove if best.times == 1 { has_no_rhythm(instructions[instructions.size - 1].runs) } by {
      part_has_no_rhythm(runs, choices, done - instructions[instructions.size - 1].runs.size, done)
    }
  }

  instructions
}

// Neighbouring groups that aren't repeated share one instruction.
fn add_group(edit instructions: List<Instruction>, group: [Run], times: Int) {
  claim runs_in(instructions) == runs_in(old instructions) + repeated(group, times)

  if times == 1 and instructions.last()?.times == 1 {
    instructions[instructions.size - 1].runs.extend(group)
  } else {
    instructions.push(Instruction { times, runs: group })
  }
}

// A group of `size` runs that comes `times` times in a row, and covers `total` runs.
data Repetition { size: Int, times: Int, total: Int }

spec fn Repetition.begins(self, runs: [Run]) -> Bool {
  1 <= @size <= @total <= runs.size and repeated(runs[..@size], @times) == runs[..@total]
}

fn repetition_of(runs: [Run], size: Int) -> Repetition {
  require 1 <= size <= runs.size
  claim result.begins(runs) and result.size == size and result.times >= 1
  claim (result.times == 1) == (result.total == size)
  claim if result.times == 1 { not comes_twice(runs, 0, size) }

  var times = 0, total = 0
  while total + size <= runs.size and runs[total..total + size] == runs[..size] {
    times += 1
    total += size
  }

  Repetition { size, times, total }
}

// ## Choosing the groups

// How to write the runs from some place on: a group of `size` is repeated up to `end`, and that
// group and those after it take `entries` in all.
data Choice { size: Int, end: Int, entries: Int }

// Finds the choice with the fewest entries for each place, from the last to the first. Taking the
// repetition that saves the most isn't enough, since it can swallow the start of a better one.
fn best_choices(runs: [Run]) -> List<Choice> {
  claim are_choices_from(runs, result, 0)

  var best = List.filled(runs.size + 1, Choice { size: 0, end: runs.size, entries: 0 })

  // For each place and size, where it's best to stop repeating that group, or 0 if it isn't
  // repeated.
  var ends = List.filled(runs.size + 1, [0; max_group_size + 1])
  for at in reverse 0..runs.size {
    invariant are_choices_from(runs, best, at)
    invariant every row in ends {
      every end in row { end <= runs.size }
    }

    var choice = Choice { size: 1, end: at + 1, entries: 1 + best[at + 1].entries }
    for size in reverse 1..max_group_size + 1 {
      invariant choice.can_start(runs, best, at) and choice.beats_groups_from(runs, best, at, size)
      invariant every row in ends {
        every end in row { end <= runs.size }
      }

      var end = at + 2 * size
      if end > runs.size or runs[at..at + size] != runs[at + size..end] { continue }
      later = ends[at + size][size]
      if later > end and best[later].entries <= best[end].entries { end = later }
      ends[at][size] = end
      entries = size + best[end].entries
      if entries <= choice.entries { choice = Choice { size, end, entries } }
    }

    best[at] = choice
  }

  best
}
