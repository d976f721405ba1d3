// Turns a request's datagram into its reply. README.md describes both.
import json { Json }
import ./catalog { Catalog }
import ./job { Job }
import ./outline { Outline }
import ./pattern { Pattern }
import ./problems { Problem }
import ./shaping { Plan, Refusal }
import ./swatch { Length }
import ./symmetry

pub const max_datagram_size = 65_507

// A longer reply goes only to a request that's as long. A sender's address can be forged, so this
// limits how much a small request can have sent to somebody else.
const max_unpadded_reply_size = 4096

const max_id_size = 64
const id_characters = ascii_set_where(c => c is 'a'..='z' | 'A'..='Z' | '0'..='9' | '-' | '_' | '.')

// The id is outside the JSON, so that a client can match a reply even to a malformed body.
data Envelope { id: Str, body: [u8] }

data Request {
  batch: Text,
  machine: Text,
  outline: Outline,
  both_edges: Bool = false,
  tolerance_mm: Length? = none,
  pattern: Pattern = Pattern {},
}

// A sender whose tolerance came out as null shouldn't get a plan with no limit on its departure.
Request is Json { null_is_none = false }

fn open_envelope(datagram: [u8]) -> Envelope? {
  (id, body) = (try datagram.strip_prefix("SHAPE ")).cut(' ')
  if id.is_empty() or id.size > max_id_size or id.skip(0, id_characters) < id.size { return none }
  Envelope { id: try id.utf8(), body: try body }
}

// The job for a request: its own outline and pattern, and the swatch and machine that it names.
spec fn job_for(request: Request, catalog: Catalog) -> Job? {
  Job {
    outline: request.outline,
    swatch: try catalog.batches.get(request.batch),
    machine: try catalog.machines.get(request.machine),
    pattern: request.pattern,
  }
}

// Returns none for a datagram that isn't a request. Two servers that answered each other's errors
// would never stop.
pub fn reply_to(datagram: [u8], catalog: Catalog) -> Text? {
  claim (result is none) == (open_envelope(datagram) is none)

  // A request gets the whole of its own plan or problem, under its own id, unless that's too long.
  claim if open_envelope(datagram) is some(Envelope { id, body }) {
    if calculate(body, catalog) returns plan {
      spec whole = "OK {id} {json.encode(plan)}\n"
      if whole.size <= max(datagram.size, 4096) {
        result == whole
      } else {
        result == error_reply(id, problems.of_long_reply(whole.size, 65_507))
      }
    }
  }

  claim if open_envelope(datagram) is some(Envelope { id, body }) {
    if calculate(body, catalog) fails problem { result == error_reply(id, problem) }
  }

  Envelope { id, body } = try open_envelope(datagram)
  plan = calculate(body, catalog) catch problem { return error_reply(id, problem) }
  reply = "OK {id} {json.encode(plan)}\n"
  if reply.size <= max(datagram.size, max_unpadded_reply_size) { return reply }
  error_reply(id, problems.of_long_reply(reply.size, max_datagram_size))
}

fn error_reply(id: Str, problem: Problem) -> Text { "ERR {id} {json.encode(problem)}\n" }

fn calculate(body: [u8], catalog: Catalog) -> Plan fails Problem {
  // A plan is always the one for the job that was asked for.
  claim if succeeds {
    json.decode_strict<Request>(body) returns request
      and job_for(request, catalog) is some(job)
      and result == request.plan(job)
  }

  // A job that can be read and looked up is refused only if `plan` refuses it, and for its reason.
  claim if json.decode_strict<Request>(body) returns request
      and job_for(request, catalog) is some(job) {
    succeeds or (request.plan(job) fails refusal and fails problem and problem.reports(refusal))
  }

  // Reading is strict, or a misspelled "forbidden_rows" would quietly permit those rows.
  request = json.decode_strict<Request>(body) catch e { fail problems.of_json_error(e) }
  (swatch, machine) = catalog.look_up(request.batch, request.machine) catch e {
    fail problems.of_unknown(e)
  }

  job = Job { outline: request.outline, swatch, machine, pattern: request.pattern }
  request.plan(job) catch e { fail problems.of_refusal(e) }
}

fn Request.plan(self, job: Job) -> Plan fails Refusal {
  claim if @both_edges {
    if succeeds {
      result == symmetry.plan_both_edges(job, @tolerance_mm)
    } else {
      fails refusal and symmetry.plan_both_edges(job, @tolerance_mm) fails same and same == refusal
    }
  } else {
    if succeeds {
      result == shaping.plan(job, @tolerance_mm)
    } else {
      fails refusal and shaping.plan(job, @tolerance_mm) fails same and same == refusal
    }
  }

  // A reply never leaves it unclear whether its counts have been doubled.
  claim if succeeds { result.both_edges == @both_edges }

  if @both_edges { return symmetry.plan_both_edges(job, @tolerance_mm) }
  shaping.plan(job, @tolerance_mm)
}
