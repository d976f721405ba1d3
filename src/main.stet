// knit-shaping --listen HOST:PORT --catalog FILE
//
// A UDP server that turns a garment edge's measurements into needle and row instructions.

import cli
import io
import net
import serving
import settings
import tasks
import ./catalog { Catalog }
import ./protocol

const max_datagram_size = 65_507

data Options is cli.Cli {
  listen: net.Address,  // where workstations send their requests
  catalog: cli.File,    // the JSON file of yarn batches and machines
}

data Datagram { sender: net.Peer, bytes: List<u8> }

fn receive(socket: net.Socket) -> tasks.Next<Datagram> {
  var bytes = List<u8>()
  match Udp.receive(socket, edit bytes, max_datagram_size) {
    :ok(_, sender) => :ok(Datagram { sender, bytes })
    :refused | :timed_out => :not_yet
    :closed | :canceled | :malformed => :done
  }
}

fn answer(socket: net.Socket, request: Datagram, known: Catalog) {
  reply = protocol.reply_to(request.bytes, known) else return

  // A request changes nothing, so a client whose reply is lost just asks again.
  _ = Udp.reply(socket, request.sender, reply)
}

// Answers requests until it's canceled or the socket fails, and returns the exit code.
fn serve(socket: net.Socket, known: Catalog) -> u8 {
  tasks.workers<Datagram>(
    limits: tasks.request_limits,
    () => receive(socket),
    request => answer(socket, request, known),
  )
  if tasks.is_canceled() { 0 } else { io.report(1, "the socket failed") }
}

// The exit code is 2 for a bad option or catalog, and 1 for any other failure.
fn main() -> u8 {
  Options { listen: address, catalog: file } = cli.read<Options>("knit-shaping")
  known = settings.json_file<Catalog>(file.path())
  _serving = serving.begin()
  socket = net.listen_udp(address.host, address.port)
  Console.line("listening on {address}")
  tasks.cancel_when(() => serve(socket, known), () => { _ = Signal.wait_for_term() })
}
