// Turns a request's datagram into its reply. README.md describes both.
import json { Json }
import ./catalog { Catalog, Unknown }
import ./swatch { Length }

const max_id_size = 64
const id_characters = ascii_set_where(c => c is 'a'..='z' | 'A'..='Z' | '0'..='9' | '-' | '_' | '.')

// The id is outside the JSON, so that a client can match a reply even to a malformed body.
data Envelope { id: Str, body: [u8] }

data Request is Json { batch: Text, machine: Text, height: Length }
data Answer is Json { rows: Int }

fn open_envelope(datagram: [u8]) -> Envelope? {
  (id, body) = (try datagram.strip_prefix("SHAPE ")).cut(' ')
  if id.is_empty() or id.size > max_id_size or id.skip(0, id_characters) < id.size { return none }
  Envelope { id: try id.utf8(), body: try body }
}

// Returns none for a datagram that isn't a request. Two servers that answered each other's errors
// would never stop.
pub fn reply_to(datagram: [u8], known: Catalog) -> Text? {
  Envelope { id, body } = try open_envelope(datagram)
  answer = calculate(body, known) catch e {
    error = match e {
      json.Error(invalid) =>
        json.object().put("error", "bad_request").put("message", invalid.public_message())
      Unknown(unknown) => json.object()
        .put("error", "unknown_{unknown.name}")
        .put("message", "that {unknown.name} isn't in the catalog")
    }

    return "ERR {id} {error.finish()}\n"
  }

  "OK {id} {json.encode(answer)}\n"
}

fn calculate(body: [u8], known: Catalog) -> Answer {
  request = json.decode_strict<Request>(body)
  (washed, _) = known.look_up(request.batch, request.machine)
  Answer { rows: washed.nearest_rows(request.height) }
}
