// Runs the real main on a simulated network, disk and clock. The tests here are about datagrams and
// whose turn it is. Those in scenes/ are about what the replies say, and share these helpers.
import server/scenarios { checkpoint, run_command, send_sigterm, udp_connect_to, wait, write_bytes }
import ./helpers { headings, rows_in }

with scenarios

pub const three_animals = headings + """
  Ana,417,cattle,cow,chestnut,"white face, horns"
  Ben,2411,cattle,steer,black,polled
  Cho,none,goat,,,

  """

pub const sample_lists: Str = embed "../animals.csv"

pub const counting_advice =
  "Count only letters and digits. Say short if it has fewer, or none if there's no tag."

pub fn with_lists(contents: Str, scenario: fn()) {
  scenarios.run(
    main,
    settings: ["--listen", "127.0.0.1:8090", "--animals", "animals.csv"],
    files: [("animals.csv", contents)],
    scenario,
  )
}

pub fn with_rows(rows: [Text], scenario: fn()) {
  with_lists("{headings}{rows.join("\n")}\n", scenario)
}

pub fn with_server(scenario: fn()) { with_lists(three_animals, scenario) }

// Each row is just an owner and a tag cell.
pub fn with_cattle(rows: [(Str, Str)], scenario: fn()) {
  with_rows(rows.map(((owner, cell)) => "{owner},\"{cell}\",cattle,,,"), scenario)
}

// Expects the server to exit with code 2 instead of starting, and returns what it says.
pub fn refusal_of(contents: Str, path: Str = "animals.csv") -> Text {
  var said = ""
  scenarios.run(main, autostart: false, files: [("animals.csv", contents)], () => {
    ended = run_command("--listen 127.0.0.1:8090 --animals {path}")
    expect ended.exit_code == 2
    said = ended.stderr
  })

  said
}

// Returns the reply, which is empty if there's none within a second.
pub fn ask(datagram: [u8], handheld: Str = "handheld") -> Text {
  udp_connect_to(handheld, 8090)
  write_bytes(handheld, datagram, 1s).bytes().utf8_lossy()
}

// Returns the reply on one line, without its id, its paging, its question or the animals' cells.
pub fn gist(fields: Str) -> Text {
  lines = ask("find 1 {fields}").lines().map(line => match line.words().list()[..] {
    ["row", ..] => {
      cells = line.split_text(" | ")
      (copy cells[1..2] + cells[7..]).join(" ")
    }
    ["next", field, ..] => "next {field}"
    [verdict, "1", fit, _, _] => "{verdict} {fit}"
    else => "{line}"
  })

  lines.join("; ")
}

pub fn rows_for(fields: Str) -> List<Int> { rows_in(ask("find 1 {fields}")) }

pub fn was_logged(text: Str) -> Bool { scenarios.server_log(0).any(line => line.contains(text)) }

// Work takes no time in a test, so this lookup sleeps. Returns how long it waited for its turn, or
// none if it was dropped.
fn slow_lookup(address: Str, takes: Duration) -> Text? {
  asked_at = Clock.monotonic()
  in_turn(address, () => {
    waited = Clock.monotonic() - asked_at
    _ = tasks.sleep(takes)
    "{waited}"
  })
}

// This server takes turns with the test's slow lookups, whereas `main` gets slots of its own.
fn serve_with_shared_slots() -> u8 {
  {
    socket = net.listen_udp("127.0.0.1", 8090)
    with Lists = lists.Latest.new("animals.csv") {
      tasks.cancel_when(() => serve(socket, "animals.csv"), () => { _ = Signal.wait_for_term() })
    }
  } catch _ {
    return 1
  }

  0
}

test "a bad request is refused, and any other datagram gets no reply" {
  with_server(() => {
    refusal = ask("find sex=f")
    expect refusal == "error - find needs an id of up to 16 letters and digits\n"
    expect ask("find 1".pad_end(1400)) == "error 1 a request has at most 512 bytes\n"
    expect ask(refusal) == ""
    expect ask([0, 1, 255]) == ""
  })
}

test "a request is refused for the first of its faults" {
  with_rows(["Ana,417,cattle,,,"], () => {
    for fields in ["goat", "goat skip=x"] {
      expect ask("find 1 {fields}") == "error 1 write each field as name=value, with no spaces\n"
    }

    for fields in ["skip=x", "skip=x goat"] {
      expect ask("find 1 {fields}") == "error 1 skip needs a number of candidates\n"
    }
  })
}

test "an empty field counts as given, and only tag may be given again" {
  with_rows(["Ana,417,cattle,,,"], () => {
    expect ask("find 1 owner= owner=ana") == "error 1 a field was given twice\n"
    expect gist("tag= tag=417") == "certain fit=1; Ana"
  })
}

test "handhelds that ask at once each get their own answer" {
  with_server(() => {
    requests = ["find a species=cow", "find b species=goat", "find c species=ewe"]
    replies = simulate(only: [], () => tasks.map_index(3, i => ask(requests[i], "handheld-{i}")))
    expect replies[0].starts_with("possible a fit=2")
    expect replies[1].starts_with("certain b fit=1")
    expect replies[2].starts_with("unlisted c fit=0")
  })
}

test "one address gets only so many replies at once" {
  with_server(() => {
    replies = tasks.map_index(60, i => ask("find 1", "handheld-{i}"))
    expect replies.count(reply => not reply.is_empty()) == 50
    expect ask("find 2").starts_with("possible 2")
  })
}

test "after its burst, an address gets 10 replies a second" {
  with_server(() => {
    for allowed in [50, 10, 10] {
      // This takes a second, since some of them wait that long for a reply.
      replies = tasks.map_index(60, i => ask("find 1", "handheld-{i}"))
      expect replies.count(reply => not reply.is_empty()) == allowed
    }
  })
}

test "eight addresses' lookups run at once, and another starts only when one of them ends" {
  waits = tasks.map_index(10, i => slow_lookup("address {i}", 3s + 1s * i) else "dropped")
  expect waits.join(" ") == "0s 0s 0s 0s 0s 0s 0s 0s 3s 4s"
}

test "a request waits up to 10 seconds behind its own address's lookup" {
  (takes, expected) = each((9.9s, "9.9s"), (10.1s, "dropped"))
  waits = tasks.map_index(2, _ => slow_lookup("address", takes) else "dropped")
  expect waits == ["0s", expected]
}

test "a ninth address gets a reply only if one of eight lookups ends within 10 seconds" {
  takes = each(9.9s, 10.1s)
  scenarios.run(serve_with_shared_slots, files: [("animals.csv", three_animals)], () => {
    udp_connect_to("ninth", 8090)
    tasks.all(
      () => {
        _ = tasks.map_index(8, i => slow_lookup("address {i}", takes))
      },
      () => {
        wait(10ms)  // Lets the eight begin.
        expect write_bytes("ninth", "find 9 tag=[417]", 9.5s).bytes().is_empty()
        reply = write_bytes("ninth", "", 1m).bytes()
        expect if takes < 10s { reply.starts_with("certain 9 ") } else { reply.is_empty() }
      },
    )
    expect ask("find 10 tag=[417]", "ninth").starts_with("certain 10 ")
  })
}

test "SIGTERM stops the server at once" {
  with_server(() => {
    since = checkpoint()
    send_sigterm()
    expect since.exit_codes() == [0] and checkpoint().at - since.at < 1000
  })
}
