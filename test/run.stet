// Runs the built server on real sockets, with its largest request and many workstations at once.
// The program's path is in PROGRAM, and a free port is in PORT.
import exec
import io
import net
import settings
import tasks

const max_datagram_size = 65_507

const catalog = `{"batches":{"wool":`
  + `{"stitches":1000,"rows":1000,"washed_width_mm":1000,"washed_height_mm":1000}},`
  + `"machines":{"wide":{"needles":10000,"max_increase":4,"max_decrease":4,"shaping_interval":1},`
  + `"bold":{"needles":10000,"max_increase":10000,"max_decrease":4,"max_cast_off":10000,`
  + `"shaping_interval":1}}}`

data Request {
  id: Int,
  points: List<(Int, Int)>,  // pairs of a height and a width
  marks_from: Int? = none,   // from the point at this index on, each line that narrows is marked
  machine: Text = "wide",
  forbidden: List<Text> = [],
  tolerance_mm: Int? = none,
  both_edges: Bool = false,
  padded_size: Size = max_datagram_size,
}

fn Request.point(self, at: Int) -> Text {
  (height, width) = @points[at]
  is_marked = @marks_from is some(first) and at >= first and width < @points[at - 1].1
  mark = if is_marked { `,"cast_off":true` } else { "" }
  "\{\"height_mm\":{height},\"width_mm\":{width}{mark}}"
}

fn Request.datagram(self) -> Text {
  outline = List.filled_by(@points.size, at => @point(at))
  var fields: List<Text> = [
    `"batch":"wool"`,
    "\"machine\":\"{@machine}\"",
    "\"pattern\":\{\"forbidden_rows\":[{@forbidden.join(",")}]}",
    "\"both_edges\":{@both_edges}",
    "\"outline\":[{outline.join(",")}]",
  ]
  if @tolerance_mm is some(most) { fields.push("\"tolerance_mm\":{most}") }
  "SHAPE {@id} \{{fields.join(",")}}".pad_end(@padded_size)
}

fn send(port: net.Port, request: Request) -> net.Socket {
  :ok(socket) = Udp.connect("127.0.0.1", port) else panic("couldn't open a socket")
  if Udp.write(socket, request.datagram()) is not :sent { panic("couldn't send a request") }
  socket
}

fn check_reply(socket: net.Socket, start: Str) {
  reply = tasks.limit_waits(20s, () => {
    var bytes = List<u8>()
    if Udp.receive(socket, edit bytes, 65_536) is not :ok(_, _) { panic("no reply came") }
    bytes.utf8_lossy()
  })

  if not reply.starts_with(start) {
    Log.line("expected {start}, but got {reply}")
    panic("a reply was wrong")
  }
}

// It has the most bytes, points, rows, stitches and forbidden ranges that a request can.
fn check_largest_request(port: net.Port) {
  points = List.filled_by(999, i => (10 * i, 10 * i + 1)) + [(10_000, 10_000)]
  forbidden = List.filled_by(1000, i => "\{\"from\":{10 * i + 5},\"to\":{10 * i + 5}}")
  check_reply(
    send(port, Request { id: 0, points, forbidden }),
    `OK 0 {"rows":10000,"height_mm":10000.00,"cast_on":1,"final_stitches":10000,`,
  )
}

// It's the same, but for a symmetric piece whose halves together fill the bed.
fn check_largest_whole_piece(port: net.Port) {
  points = List.filled_by(999, i => (10 * i, 5 * i + 1)) + [(10_000, 5000)]
  forbidden = List.filled_by(1000, i => "\{\"from\":{10 * i + 5},\"to\":{10 * i + 5}}")
  check_reply(
    send(port, Request { id: 5, points, forbidden, both_edges: true }),
    `OK 5 {"rows":10000,"height_mm":10000.00,"cast_on":2,"final_stitches":10000,"both_edges":true,`,
  )
}

// Every point is a corner, so the permitted rows are counted between every two of them.
fn check_most_corners(port: net.Port) {
  points = List.filled_by(1000, i => (10 * i, 100 + 5 * (i % 2)))
  check_reply(
    send(port, Request { id: 1, points }),
    `OK 1 {"rows":9990,"height_mm":9990.00,"cast_on":100,"final_stitches":105,`,
  )
}

// Rows are forbidden all the way up, so every slope lags its outline by hundreds of stitches.
fn check_most_to_make_up(port: net.Port) {
  points = List.filled_by(5, i => (2500 * i, 1 + 9999 * (i % 2)))
  forbidden: List<Text> = [`{"from":1,"to":1000}`, `{"from":1,"to":10000,"every":3}`]
  steep = Request { id: 2, points, forbidden }
  check_reply(send(port, Request { ..steep, padded_size: 0 }), `ERR 2 {"error":"too_steep",`)
  check_reply(
    send(port, Request { ..steep, tolerance_mm: 10_000 }),
    `OK 2 {"rows":10000,"height_mm":10000.00,"cast_on":1,"final_stitches":1,`,
  )
}

// Every row has a step, which is measured against every line.
fn check_longest_cast_off(port: net.Port) {
  points = List.filled_by(1000, i => (10 * i, 10_000 - 10 * i))
  check_reply(
    send(port, Request { id: 3, points, marks_from: 1, machine: "bold" }),
    `OK 3 {"rows":9990,"height_mm":9990.00,"cast_on":10000,"final_stitches":10,`,
  )
}

// Each of them takes nearly the whole bed, so about five million stitches are cast off.
fn check_most_cast_offs(port: net.Port) {
  points = List.filled_by(1000, i => (20 * ((i + 1) / 2), 1 + 9999 * (i % 2)))
  check_reply(
    send(port, Request { id: 4, points, marks_from: 1, machine: "bold" }),
    `OK 4 {"rows":10000,"height_mm":10000.00,"cast_on":1,"final_stitches":10000,`,
  )
}

// Only the first row is permitted, so the span of a cast-off at the top has every other line.
fn check_most_lines_in_a_span(port: net.Port) {
  points = List.filled_by(999, i => (10 * i, 100 + 5 * (i % 2))) + [(10_000, 50)]
  notched = Request {
    id: 6,
    points,
    marks_from: 999,
    machine: "bold",
    forbidden: [`{"from":2,"to":10000}`],
    tolerance_mm: 10_000,
    padded_size: 0,
  }

  check_reply(
    send(port, notched),
    `OK 6 {"rows":10000,"height_mm":10000.00,"cast_on":100,"final_stitches":50,`,
  )
}

fn check_many_workstations(port: net.Port) {
  sockets = List.filled_by(100, i => {
    send(port, Request { id: i, points: [(0, 50), (100 + i, 80)], padded_size: 0 })
  })

  for i, socket in sockets { check_reply(socket, "OK {i} \{\"rows\":{100 + i},") }
}

fn main() {
  program = Env.get("PROGRAM") else panic("PROGRAM isn't set")
  port = settings.port("PORT") else panic("PORT isn't set")
  io.save("catalog.json", catalog)
  command = exec.any_program(program, ["--listen", "127.0.0.1:{port}", "--catalog", "catalog.json"])
  :started(server) = exec.start(command, exec.Start { output: :pipe, error: :inherit })
    else panic("the server didn't start")
  if Exec.stream(server, :output)?.next() is none { panic("the server didn't start") }

  check_largest_request(port)
  check_largest_whole_piece(port)
  check_most_corners(port)
  check_most_to_make_up(port)
  check_longest_cast_off(port)
  check_most_cast_offs(port)
  check_most_lines_in_a_span(port)
  check_many_workstations(port)
  if exec.stop(server, :term, 10s) is not :exited(0) { panic("the server didn't stop cleanly") }
}
