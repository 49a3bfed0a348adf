// eartag --listen HOST:PORT --animals FILE
//
// A UDP server that identifies evacuated animals. It keeps nothing about a conversation, so a
// handheld that hears no reply just sends its request again.

import cli
import cores
import error
import net
import serving
import tasks
import server/rate
import server/slots
import ./lists { Lists }
import ./reply
import ./request

// No UDP datagram is larger, so a request that's too long is refused, and not silently dropped.
const max_datagram_size = 65_535

// A reply is larger than its request, and a sender can be forged. This limits how much any one
// address can be sent.
const lookups = rate.Rate { name: "lookups", n: 10, per: 1s, burst: 50 }

const max_running = 8  // Each lookup may hold a copy of all the animals.
const max_wait = 10s

// Whatever the server sends fits in one datagram.
claim before Udp.reply(_, _, bytes) { bytes.size <= 1200 }
claim never uses Udp except [net.listen_udp, Udp.receive, Udp.reply]

data Options is cli.Cli {
  listen: net.Address,  // where the handhelds send their requests
  animals: cli.File,    // the owners' lists, as one CSV file
}

data Datagram { sender: net.Peer, bytes: List<u8> }

fn next_datagram(socket: net.Socket) -> tasks.Next<Datagram> {
  var bytes = List<u8>()
  match Udp.receive(socket, edit bytes, max_datagram_size) {
    :ok(_, sender) => :ok(Datagram { sender, bytes })
    :refused | :timed_out => :not_yet
    :closed | :canceled | :malformed => :done
  }
}

fn respond(path: Path, bytes: [u8]) -> Text? {
  parsed = request.parse(bytes) catch refusal { return reply.refuse(refusal) }
  asked = try parsed
  snapshot = Lists.get()
  is_current = snapshot.is_current(path)
  cores.compute(() => reply.answer(snapshot.animals, is_current, asked))
}

// Some lookups take a thousand times as long as others, so each address has just one running.
// Returns none if its turn doesn't come in time.
fn in_turn(address: Str, work: fn() -> Text?) -> Text? {
  try slots.run_when_free(address, () => 1, max_wait, () => {
    try slots.run_when_free("all addresses", () => max_running, max_wait, work)
  })
}

fn handle_datagram(socket: net.Socket, path: Path, datagram: Datagram) {
  sender = datagram.sender.endpoint() else return
  address = "{sender.address}"
  if not rate.spend(lookups, address, 1) { return }
  text = in_turn(address, () => respond(path, datagram.bytes)) else return
  _ = Udp.reply(socket, datagram.sender, text)  // If it's lost, the handheld asks again.
}

fn serve(socket: net.Socket, path: Path) {
  tasks.workers<Datagram>(
    limits: tasks.request_limits,
    () => next_datagram(socket),
    datagram => handle_datagram(socket, path, datagram),
  )
  if not tasks.is_canceled() { fail error.other("the socket failed") }
}

// The exit code is 2 for a bad option or list, and 1 for any other failure.
fn main() {
  options = cli.read<Options>("eartag")
  path = options.animals.path()
  latest = lists.Latest.new(path)
  _serving = serving.begin()
  socket = net.listen_udp(options.listen.host, options.listen.port)
  Console.line("listening on {options.listen}")
  with Lists = take latest {
    tasks.cancel_when(
      () => tasks.cancel_when(() => serve(socket, path), () => lists.follow(path)),
      () => { _ = Signal.wait_for_term() },
    )
  }
}
