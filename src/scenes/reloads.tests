// Changes to the lists' file while the server runs.
import tasks
import server/scenarios { wait, write_file }
import ../main { ask, three_animals, with_server }

with scenarios

// Two handhelds ask at each half second, for as long as a reload takes. Returns how many got a
// reply.
fn ask_about_twins() -> Size {
  replies = tasks.map_index(12, i => {
    wait(500ms * (i / 2))
    ask("find {i} tag=[417]", "handheld-{i}")
  })

  for i, reply in replies {
    is_stale = reply.starts_with("possible {i} fit=1 shown=1 omitted=0\nstale ")
    expect reply.is_empty() or is_stale or reply.starts_with("possible {i} fit=2 shown=2")
  }

  replies.count(reply => not reply.is_empty())
}

test "a newly listed twin ends a certain match at once, and is soon a candidate" {
  with_server(() => {
    expect ask("find 1 tag=[417]").starts_with("certain 1 fit=1")
    write_file("animals.csv", "{three_animals}Dee,417,cattle,,,\n")
    expect ask("find 2 tag=[417]").starts_with("possible 2 fit=1 shown=1 omitted=0\nstale ")
    wait(3s)
    reply = ask("find 3 tag=[417]")
    expect reply.starts_with("possible 3 fit=2") and not reply.contains("stale")
  })
}

test "a correction that keeps the file's size ends a certain match too" {
  with_server(() => {
    wait(3s)
    expect ask("find 1 right1=7").starts_with("certain 1 fit=1")
    write_file("animals.csv", three_animals.replace("2411", "0417"))
    expect ask("find 2 right1=7").starts_with("possible 2 fit=1 shown=1 omitted=0\nstale ")
    wait(3s)
    expect ask("find 3 right1=7").starts_with("possible 3 fit=2")
  })
}

test "handhelds that ask during a reload are all answered, and never with certainty of a twin" {
  with_server(() => {
    wait(3s)
    write_file("animals.csv", "{three_animals}Dee,417,cattle,,,\n")
    expect simulate(only: [], () => ask_about_twins()) == 12
  })
}

test "whatever fails during a reload, a twin isn't certain, and the lists catch up" {
  with_server(() => {
    wait(3s)
    write_file("animals.csv", "{three_animals}Dee,417,cattle,,,\n")
    _ = simulate(() => ask_about_twins())
    wait(2m)  // A failed reload is tried again within a minute.
    expect ask("find 9 tag=[417]").starts_with("possible 9 fit=2 shown=2 omitted=0\nnext ")
  })
}

test "while the file is broken, the old lists are used and nothing is certain" {
  with_server(() => {
    wait(3s)
    match each(0..3) {
      0 => write_file("animals.csv", "{three_animals}Dee,417\n")
      1 => write_file("animals.csv", "")
      else => scenarios.remove_file("animals.csv")
    }

    wait(10s)
    expect ask("find 1 tag=[417]").starts_with("possible 1 fit=1 shown=1 omitted=0\nstale ")
    write_file("animals.csv", three_animals)
    wait(3s)
    expect ask("find 2 tag=[417]").starts_with("certain 2 fit=1")
  })
}

test "a file that's cut off in its first line doesn't replace the lists" {
  with_server(() => {
    wait(3s)
    write_file("animals.csv", "owner,ta")
    wait(10s)
    expect ask("find 1 tag=[417]").starts_with("possible 1 fit=1 shown=1 omitted=0\nstale ")
  })
}
