// eartag --listen HOST:PORT --animals FILE
//
// A UDP server that identifies evacuated animals. It keeps nothing about a conversation, so a
// handheld that hears no reply just sends its request again.

import cli
import error
import io
import net
import serving
import settings
import tasks
import ./reply
import ./request
import ./roster { Roster }

// No UDP datagram is larger, so a request that's too long is refused, and not silently dropped.
const max_datagram_size = 65_535
const max_file_size = 4 << 20

data Options is cli.Cli {
  listen: net.Address,  // where the handhelds send their requests
  animals: cli.File,    // the owners' lists, as one CSV file
}

data Datagram { sender: net.Peer, bytes: List<u8> }

fn load(path: Path) -> Roster {
  loaded = roster.parse(io.read_text(path, max_file_size)) catch e {
    fail settings.invalid("--animals", "{e}")
  }

  for warning in loaded.warnings {
    Log.line("row {warning.row}: {warning.column} {warning.words} is taken as unknown")
  }

  loaded
}

fn next_datagram(socket: net.Socket) -> tasks.Next<Datagram> {
  var bytes = List<u8>()
  match Udp.receive(socket, edit bytes, max_datagram_size) {
    :ok(_, sender) => :ok(Datagram { sender, bytes })
    :refused | :timed_out => :not_yet
    :closed | :canceled | :malformed => :done
  }
}

fn respond(listed: Roster, bytes: [u8]) -> Text? {
  parsed = request.parse(bytes) catch refusal { return reply.refuse(refusal) }
  reply.answer(listed.animals, try parsed)
}

fn handle_datagram(socket: net.Socket, listed: Roster, datagram: Datagram) {
  text = respond(listed, datagram.bytes) else return
  _ = Udp.reply(socket, datagram.sender, text)  // If it's lost, the handheld asks again.
}

fn serve(socket: net.Socket, listed: Roster) {
  tasks.workers<Datagram>(
    limits: tasks.request_limits,
    () => next_datagram(socket),
    datagram => handle_datagram(socket, listed, datagram),
  )
  if not tasks.is_canceled() { fail error.other("the socket failed") }
}

// The exit code is 2 for a bad option or list, and 1 for any other failure.
fn main() {
  options = cli.read<Options>("eartag")
  listed = load(options.animals.path())
  _serving = serving.begin()
  socket = net.listen_udp(options.listen.host, options.listen.port)
  Console.line("listening on {options.listen}")
  tasks.cancel_when(() => serve(socket, listed), () => { _ = Signal.wait_for_term() })
}
