// Sends drawn requests to the real main, and checks what a workstation gets against the models.
// Each field is written and read by its name in README.md, and not by the server's own formats.
import json { Node }
import random
import server/scenarios
import ./counting_model { is_permitted, rows_for, stitches_for }
import ./departures { Departure }
import ./draws { cast_off_job, notched_job, random_job, varied_job }
import ./instructions { Instruction, Run }
import ./job { Job }
import ./model { check_against_model }
import ./outline { Point }
import ./shaping { Plan }
import ./slopes { Cause, Slope }
import ./swatch { Length, Millimetres }
import ./verdicts { check_nothing_to_refuse, check_refusal }
import ./workstation { object, send_datagram, with_catalog }

with scenarios

// Gives each job a batch and a machine of its own, so that a wrong lookup shows.
fn catalog_for(jobs: [Job]) -> Text {
  var batches = List<Text>(), machines = List<Text>()
  for i, job in jobs {
    swatch = object([
      ("stitches", "{job.swatch.stitches}"),
      ("rows", "{job.swatch.rows}"),
      ("washed_width_mm", "{job.swatch.washed_width_mm}"),
      ("washed_height_mm", "{job.swatch.washed_height_mm}"),
    ])
    machine = object([
      ("needles", "{job.machine.needles}"),
      ("max_increase", "{job.machine.max_increase}"),
      ("max_decrease", "{job.machine.max_decrease}"),
      ("max_cast_off", "{job.machine.max_cast_off}"),
      ("shaping_interval", "{job.machine.shaping_interval}"),
    ])
    batches.push("\"{i}\":{swatch}")
    machines.push("\"{i + 1}\":{machine}")
  }

  object([("batches", "\{{batches.join(",")}}"), ("machines", "\{{machines.join(",")}}")])
}

fn request_for(i: Int, job: Job) -> Text {
  points = job.outline.map(point => {
    object([
      ("height_mm", "{point.height_mm}"),
      ("width_mm", "{point.width_mm}"),
      ("cast_off", "{point.cast_off}"),
    ])
  })

  ranges = job.pattern.forbidden_rows.map(range => {
    object([("from", "{range.from}"), ("to", "{range.to}"), ("every", "{range.interval}")])
  })

  pattern = object([
    ("repeat", "{job.pattern.repeat}"),
    ("edge_stitches", "{job.pattern.edge_stitches}"),
    ("forbidden_rows", "[{ranges.join(",")}]"),
  ])
  body = object([
    ("batch", "\"{i}\""),
    ("machine", "\"{i + 1}\""),
    ("outline", "[{points.join(",")}]"),
    ("pattern", pattern),
  ])
  "SHAPE edge-{i} {body}"
}

fn read_run(step: Node) -> Run {
  Run {
    rows: step.at("rows").int(min: 1),
    change: step.at("change").int(),
    times: step.at("times").int(min: 1),
    cast_off: step.at("cast_off").opt_bool() == true,
  }
}

fn read_plan(reply: Node) -> Plan {
  departure = reply.at("departure")
  Plan {
    rows: reply.at("rows").int(),
    height_mm: reply.at("height_mm").decode<Millimetres>(),
    cast_on: reply.at("cast_on").int(),
    final_stitches: reply.at("final_stitches").int(),
    departure: Departure {
      mm: departure.at("mm").decode<Millimetres>(),
      from_row: departure.at("from_row").int(),
      to_row: departure.at("to_row").int(),
    },
    instructions: reply.at("instructions").items().map(instruction => Instruction {
      times: instruction.at("times").int(min: 1),
      runs: instruction.at("steps").items().map(step => read_run(step)),
    }),
  }
}

fn read_point(point: Node) -> Point {
  Point {
    height_mm: point.at("height_mm").decode<Length>(),
    width_mm: point.at("width_mm").decode<Length>(),
  }
}

fn read_slope(slope: Node) -> Slope {
  Slope {
    from: read_point(slope.at("from")),
    to: read_point(slope.at("to")),
    needed: slope.at("needed").int(),
    possible: slope.at("possible").int(),
  }
}

fn check_plan(job: Job, planned: Plan) {
  check_nothing_to_refuse(job)
  _ = check_against_model(job, planned)
  expect planned.rows == rows_for(job)
  expect planned.cast_on == stitches_for(job, job.outline[0])
  expect planned.final_stitches == stitches_for(job, job.outline[job.outline.size - 1])

  row_height = F64(job.swatch.washed_height_mm.units) / F64(job.swatch.rows)
  expect (F64(planned.height_mm.units) - F64(planned.rows) * row_height).abs() <= 0.500_001
}

fn blames_cast_offs(reply: Node) -> Bool {
  message = reply.at("message").text()
  message.contains("the cast-offs before and after it take its rows")
    and message.contains("removing the later one's marks")
}

fn check_error(job: Job, reply: Node) {
  match reply.at("error").text() {
    "too_short" => check_refusal(job, :too_short)
    "too_narrow" => check_refusal(job, :too_narrow(read_point(reply.at("point"))))
    "too_wide" => {
      point = read_point(reply.at("point"))
      check_refusal(job, :too_wide(point, stitches_for(job, point)))
      expect reply.at("message").text().contains(" {stitches_for(job, point)} needles")
    }
    "too_steep" if reply.at("message").text().contains("the slopes below it") =>
      check_refusal(job, :too_steep(:slopes_below, read_slope(reply.at("slope"))))
    "too_steep" if blames_cast_offs(reply) =>
      check_refusal(job, :too_steep(:two_cast_offs, read_slope(reply.at("slope"))))
    "too_steep" if reply.at("message").text().contains("left for it") => {
      // These two have the same message.
      has_rows = any row in 1..rows_for(job) + 1 { is_permitted(job, row) }
      cause: Cause = if has_rows { :one_cast_off } else { :no_permitted_row }
      check_refusal(job, :too_steep(cause, read_slope(reply.at("slope"))))
    }
    "cast_off_too_large" =>
      check_refusal(job, :cast_off_too_large(reply.at("row").int(), reply.at("stitches").int()))
    "too_steep" => check_refusal(job, :too_steep(:own_rows, read_slope(reply.at("slope"))))
    else => panic("the request is valid, and its reply is short")
  }
}

test "the reply to a drawn request knits as it says, or is a refusal that's deserved" {
  var rng = random.new(7)
  jobs = List.filled_by(400, i => if i % 2 == 0 {
    random_job(edit rng)
  } else {
    varied_job(edit rng)
  })
    + List.filled_by(200, _ => cast_off_job(edit rng))
    + List.filled_by(200, _ => notched_job(edit rng))

  with_catalog(catalog_for(jobs), () => {
    var seen = Map<Text, Int>()
    for i, job in jobs {
      reply = send_datagram(request_for(i, job))
      if reply.strip_prefix("OK edge-{i} ") is some(body) {
        check_plan(job, read_plan(json.parse(body).root()))
        seen.increment("plan")
      } else {
        error = json.parse(reply.strip_prefix("ERR edge-{i} ") else panic("the id is echoed"))
        check_error(job, error.root())
        seen.increment(error.at("error").text())
        if blames_cast_offs(error.root()) { seen.increment("hint") }
      }
    }

    for verdict in [
      "plan", "too_short", "too_narrow", "too_wide", "too_steep", "cast_off_too_large", "hint",
    ] {
      expect (seen.get(verdict) else 0) >= 10
    }
  })
}
