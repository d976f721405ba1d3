// Turns a request's datagram into its reply. README.md describes both.
import json { Json }
import ./catalog { Catalog }
import ./job { Job }
import ./outline { Outline }
import ./pattern { Pattern }
import ./problems { Problem }
import ./shaping { Plan }

const max_id_size = 64
const id_characters = ascii_set_where(c => c is 'a'..='z' | 'A'..='Z' | '0'..='9' | '-' | '_' | '.')

// The id is outside the JSON, so that a client can match a reply even to a malformed body.
data Envelope { id: Str, body: [u8] }

data Request is Json { batch: Text, machine: Text, outline: Outline, pattern: Pattern = Pattern {} }

fn open_envelope(datagram: [u8]) -> Envelope? {
  (id, body) = (try datagram.strip_prefix("SHAPE ")).cut(' ')
  if id.is_empty() or id.size > max_id_size or id.skip(0, id_characters) < id.size { return none }
  Envelope { id: try id.utf8(), body: try body }
}

// Returns none for a datagram that isn't a request. Two servers that answered each other's errors
// would never stop.
pub fn reply_to(datagram: [u8], known: Catalog) -> Text? {
  Envelope { id, body } = try open_envelope(datagram)
  plan = calculate(body, known) catch problem { return "ERR {id} {json.encode(problem)}\n" }
  "OK {id} {json.encode(plan)}\n"
}

fn calculate(body: [u8], known: Catalog) -> Plan fails Problem {
  // Reading is strict, or a misspelled "forbidden_rows" would quietly permit those rows.
  request = json.decode_strict<Request>(body) catch e { fail problems.of_json_error(e) }
  (swatch, machine) = known.look_up(request.batch, request.machine) catch e {
    fail problems.of_unknown(e)
  }

  job = Job { outline: request.outline, swatch, machine, pattern: request.pattern }
  shaping.plan(job) catch e { fail problems.of_refusal(e) }
}
