// knit-shaping --listen HOST:PORT --catalog FILE
//
// A UDP server that turns a garment edge's measurements into needle and row instructions.

import cli
import cores
import io
import net
import serving
import settings
import tasks
import ./catalog { Catalog, Current, Latest }
import ./protocol

const catalog_check_interval = 2s

// Further requests wait in the socket's buffer, and are dropped when that's full.
const max_requests_at_once = 32

data Options is cli.Cli {
  listen: net.Address,  // where workstations send their requests
  catalog: cli.File,    // the JSON file of yarn batches and machines
}

data Datagram { sender: net.Peer, bytes: List<u8> }

fn receive(socket: net.Socket) -> tasks.Next<Datagram> {
  var bytes = List<u8>()
  match Udp.receive(socket, edit bytes, protocol.max_datagram_size) {
    :ok(_, sender) => :ok(Datagram { sender, bytes })
    :refused | :timed_out => :not_yet
    :closed | :canceled | :malformed => :done
  }
}

fn answer(socket: net.Socket, request: Datagram) {
  // A hard request has taken 1.6 s on a busy machine, and others shouldn't have to wait for one.
  catalog = Current.get()
  some(some(reply)) = cores.compute(() => protocol.reply_to(request.bytes, catalog)) else return

  // A request changes nothing, so a client whose reply is lost just asks again.
  _ = Udp.reply(socket, request.sender, reply)
}

// Answers requests until it's canceled or the socket fails, and returns the exit code.
fn serve(socket: net.Socket) -> u8 {
  tasks.workers<Datagram>(
    max_tasks: max_requests_at_once,
    limits: tasks.request_limits,
    () => receive(socket),
    request => answer(socket, request),
  )
  if tasks.is_canceled() { 0 } else { io.report(1, "the socket failed") }
}

fn read_catalog(file: Path) -> Frozen<Catalog> { Frozen.of(settings.json_file<Catalog>(file)) }

fn reload_until_stopped(file: Path) {
  tasks.cancel_when(
    () => { _ = Signal.wait_for_term() },
    () => settings.on_reload(
      [file],
      catalog_check_interval,
      _ => read_catalog(file),
      latest => Current.replace(latest),
    ),
  )
}

// The exit code is 2 for a bad option or catalog, and 1 for any other failure.
fn main() -> u8 {
  Options { listen: address, catalog } = cli.read<Options>("knit-shaping")
  file = catalog.path()
  with Current = Latest { catalog: read_catalog(file) } {
    _serving = serving.begin()
    socket = net.listen_udp(address.host, address.port)
    Console.line("listening on {address}")
    tasks.cancel_when(() => serve(socket), () => reload_until_stopped(file))
  }
}
