// These tests run the real main on a simulated network, disk and clock.
import server/scenarios { checkpoint, send_sigterm, udp_connect_to, write_bytes }

with scenarios

const catalog_json = """
  \{
    "batches": \{
      "merino": \{"stitches": 60, "rows": 80, "washed_width_mm": 200, "washed_height_mm": 200},
      "felted": \{"stitches": 60, "rows": 80, "washed_width_mm": 150, "washed_height_mm": 160}
    },
    "machines": \{
      "flat": \{"needles": 350, "max_increase": 1, "max_decrease": 3, "shaping_interval": 2}
    }
  }
  """

fn with_server(scenario: fn()) {
  scenarios.run(
    main,
    settings: ["--listen", "127.0.0.1:8090", "--catalog", "catalog.json"],
    files: [("catalog.json", catalog_json)],
    scenario,
  )
}

// Sends a datagram, and returns the reply, which is empty if none came.
fn send(datagram: [u8], client: Str = "workstation") -> Text {
  udp_connect_to(client, 8090)
  write_bytes(client, datagram, 1s).bytes().utf8_lossy()
}

test "a height is converted by its batch's washed swatch" {
  with_server(() => {
    expect send(`SHAPE a {"batch":"merino","machine":"flat","height":100}`)
      == `OK a {"rows":40}` + "\n"
    expect send(`SHAPE b {"batch":"felted","machine":"flat","height":100}`)
      == `OK b {"rows":50}` + "\n"
  })
}

test "an unknown batch or machine is refused" {
  with_server(() => {
    expect send(`SHAPE 1 {"batch":"silk","machine":"flat","height":100}`)
      .starts_with(`ERR 1 {"error":"unknown_batch"`)
    expect send(`SHAPE 1 {"batch":"merino","machine":"round","height":100}`)
      .starts_with(`ERR 1 {"error":"unknown_machine"`)
  })
}

test "a malformed body is refused under its request's id" {
  with_server(() => {
    expect send(`SHAPE cuff-2 {"batch":`).starts_with(`ERR cuff-2 {"error":"bad_request"`)
    expect send(concat(["SHAPE 3 ", [u8(255)]])).starts_with(`ERR 3 {"error":"bad_request"`)
  })
}

test "a datagram that isn't a request gets no reply" {
  with_server(() => {
    for datagram in [`ERR 1 {}`, `OK 1 {}`, "SHAPE", `SHAPE {"batch": 1}`, `SHAPE  {}`] {
      expect send(datagram) == ""
    }

    expect send("SHAPE {"x".repeat(65)} 1") == ""
  })
}

test "the server stops cleanly when it's told to" {
  with_server(() => {
    since = checkpoint()
    send_sigterm()
    expect since.exit_codes() == [0]
  })
}
