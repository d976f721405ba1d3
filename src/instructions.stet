// Steps, and the compact instructions that repeat them.
import json { Json }

// A group of more runs would be hard to read, and slow to look for.
const max_group_size = 16

// Knit `rows` rows, and on the last of them move `change` needles. An increase is positive.
pub data Step { rows: Int, change: Int }

// One step, `times` times over, as in "increase 1 every 6 rows, 4 times".
pub data Run is Json { rows: Int, change: Int, times: Int }

// Work all of `runs` in order, `times` times over.
pub data Instruction { times: Int, runs: List<Run> }

pub Instruction is Json { runs as "steps" }

// ## What instructions mean

pub spec fn expanded(instructions: [Instruction]) -> [Step] { steps_in(runs_in(instructions)) }

spec fn runs_in(instructions: [Instruction]) -> [Run] {
  last = instructions.last() else return []
  runs_in(instructions[..instructions.size - 1]) + repeated(last.runs, last.times)
}

spec fn steps_in(runs: [Run]) -> [Step] {
  last = runs.last() else return []
  step = Step { rows: last.rows, change: last.change }
  steps_in(runs[..runs.size - 1]) + repeated([step], last.times)
}

spec fn repeated<T: Exact>(items: [T], times: Int) -> [T] {
  if times <= 0 { [] } else { repeated(items, times - 1) + items }
}

// ## Writing them

pub fn compact(steps: [Step]) -> List<Instruction> {
  claim expanded(result) == steps

  group_runs(count_runs(steps))
}

fn count_runs(steps: [Step]) -> List<Run> {
  claim steps_in(result) == steps

  var runs = List<Run>()
  for at, step in steps {
    invariant steps_in(runs) == steps[..at] and every run in runs { run.times >= 1 }

    if runs.last() is some(last) and last.rows == step.rows and last.change == step.change {
      runs[runs.size - 1].times += 1
    } else {
      runs.push(Run { rows: step.rows, change: step.change, times: 1 })
    }
  }

  runs
}

fn group_runs(runs: [Run]) -> List<Instruction> {
  claim runs_in(result) == runs

  var instructions = List<Instruction>(), done = 0
  while done < runs.size {
    // The instructions so far stand for exactly the runs that are done.
    invariant 0 <= done <= runs.size and runs_in(instructions) == runs[..done]

    rest = runs[done..]
    best = best_repetition(rest)
    add_group(edit instructions, rest[..best.size], best.times)
    done += best.total
  }

  instructions
}

// Neighbouring groups that aren't repeated share one instruction.
fn add_group(edit instructions: List<Instruction>, group: [Run], times: Int) {
  claim runs_in(instructions) == runs_in(old instructions) + repeated(group, times)

  if times == 1 and instructions.last()?.times == 1 {
    instructions[instructions.size - 1].runs.extend(group)
  } else {
    instructions.push(Instruction { times, runs: group })
  }
}

// A group of `size` runs that comes `times` times in a row, and covers `total` runs.
data Repetition { size: Int, times: Int, total: Int }

spec fn Repetition.begins(self, runs: [Run]) -> Bool {
  1 <= @size <= @total <= runs.size and repeated(runs[..@size], @times) == runs[..@total]
}

// Finds the repetition at the start of `runs` that saves writing the most of them.
fn best_repetition(runs: [Run]) -> Repetition {
  require not runs.is_empty()
  claim result.begins(runs)

  var best = repetition_of(runs, 1)
  for size in 2..min(max_group_size, runs.size / 2) + 1 {
    found = repetition_of(runs, size)
    if found.total - found.size > best.total - best.size { best = found }
  }

  best
}

fn repetition_of(runs: [Run], size: Int) -> Repetition {
  require 1 <= size <= runs.size
  claim result.begins(runs)

  var times = 0, total = 0
  while total + size <= runs.size and runs[total..total + size] == runs[..size] {
    times += 1
    total += size
  }

  Repetition { size, times, total }
}
