// Steps, and the compact instructions that repeat them.
import json { Json }

// A longer group would be hard to read, and slow to look for.
const max_group_size = 16

// Knit `rows` rows, and on the last of them move `change` needles. An increase is positive.
pub data Step is Json { rows: Int, change: Int }

// Work all of `steps` in order, `times` times over.
pub data Instruction is Json { times: Int, steps: List<Step> }

spec fn repeated(steps: [Step], times: Int) -> [Step] {
  if times <= 0 { [] } else { repeated(steps, times - 1) + steps }
}

pub spec fn expanded(instructions: [Instruction]) -> [Step] {
  last = instructions.last() else return []
  expanded(instructions[..instructions.size - 1]) + repeated(last.steps, last.times)
}

// A group of `size` steps that comes `times` times in a row, and covers `total` steps.
data Repetition { size: Int, times: Int, total: Int }

spec fn Repetition.begins(self, steps: [Step]) -> Bool {
  1 <= @size <= @total <= steps.size and repeated(steps[..@size], @times) == steps[..@total]
}

fn repetition_of(steps: [Step], size: Int) -> Repetition {
  require 1 <= size <= steps.size
  claim result.begins(steps)

  var times = 0, total = 0
  while total + size <= steps.size and steps[total..total + size] == steps[..size] {
    invariant times >= 0 and (total == 0 or size <= total <= steps.size)
    invariant repeated(steps[..size], times) == steps[..total]

    times += 1
    total += size
  }

  Repetition { size, times, total }
}

// Finds the repetition at the start of `steps` that saves writing the most of them.
fn best_repetition(steps: [Step]) -> Repetition {
  require not steps.is_empty()
  claim result.begins(steps)

  var best = repetition_of(steps, 1)
  for size in 2..min(max_group_size, steps.size / 2) + 1 {
    invariant best.begins(steps)

    found = repetition_of(steps, size)
    if found.total - found.size > best.total - best.size { best = found }
  }

  best
}

pub fn compact(steps: [Step]) -> List<Instruction> {
  claim expanded(result) == steps

  var instructions = List<Instruction>(), done = 0
  while done < steps.size {
    invariant 0 <= done <= steps.size and expanded(instructions) == steps[..done]

    rest = steps[done..]
    best = best_repetition(rest)
    instructions.push(Instruction { times: best.times, steps: rest[..best.size] })
    done += best.total
  }

  instructions
}
