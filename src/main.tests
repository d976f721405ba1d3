// Starting, reloading and stopping the server. src/requests/ tests what it replies.
import server/scenarios { checkpoint, reload_config, send_sigterm, start, wait, write_file }
import ./workstation { Request, catalog_json, error_for, send, sleeve, with_server }

with scenarios

test "a new swatch is used without a restart, and a bad catalog leaves the last good one" {
  with_server(() => {
    expect error_for(Request { ..sleeve, batch: "silk" }) == "unknown_batch"
    write_file("catalog.json", catalog_json.replace("felted", "silk"))
    wait(10s)
    reply = send(Request { ..sleeve, batch: "silk" })
    expect reply.starts_with(`OK 1 {"rows":200,`)
    expect error_for(Request { ..sleeve, batch: "felted" }) == "unknown_batch"

    reload_config([("catalog.json", catalog_json.replace("150", "0"))])
    expect send(Request { ..sleeve, batch: "silk" }) == reply
  })
}

test "the server doesn't start with an impossible swatch or machine, or a batch listed twice" {
  (good, bad) = each(("150", "0"), (": 40", ": -1"), (": 40", ": 10001"), ("felted", "merino-2417"))
  with_server(() => {
    send_sigterm()
    write_file("catalog.json", catalog_json.replace(good, bad))
    since = checkpoint()
    start([])
    expect since.exit_codes() == [2]
  })
}

test "workstations that ask at once, during a reload, each get their own answer" {
  with_server(() => {
    requests =
      List.filled_by(3, i => Request { outline: "0,120 400,{150 + 20 * i}", id: "edge-{i}" })
    before = requests.map(request => send(request))
    (during, _) = simulate(
      only: [],
      () => tasks.all(
        () => tasks.map_index(3, i => send(requests[i], client: "workstation-{i}")),
        () => reload_config([("catalog.json", catalog_json.replace("80", "90"))]),
      ),
    )
    for i, request in requests {
      after = send(request)
      expect after != before[i]
      expect during[i] == before[i] or during[i] == after
    }
  })
}

test "the server stops cleanly when it's told to" {
  with_server(() => {
    since = checkpoint()
    send_sigterm()
    expect since.exit_codes() == [0]
  })
}
