import ./helpers { headings, load, reply_to, request_for, rows_in }
import ./marking { Marking }
import ./roster
import ./sheet

fn flock(description_sizes: [u8]) -> List<Animal> {
  List.filled_by(description_sizes.size, row => Animal {
    row,
    description: "x".repeat(description_sizes[row]),
  })
}

test "a shortened reply counts what it leaves out" {
  reply = answer(flock([100; 500]), is_current: true, Request { id: "1" })
  expect reply.starts_with("possible 1 fit=500 shown=9 omitted=491\n")
  expect rows_in(reply).size == 9
}

type Sizes = List<u8> where it.size <= 100

test "paging shows each candidate once, and each page's counts match its lines" (sizes: Sizes) {
  animals = flock(sizes + sizes + sizes)
  var seen = List<Int>()
  while seen.size < animals.size {
    reply = answer(animals, is_current: true, Request { id: "1", skip: seen.size })
    rows = rows_in(reply)
    expect reply.size <= 1200 and not rows.is_empty()
    expect reply.contains(
      " fit={animals.size} shown={rows.size} omitted={animals.size - rows.size}\n"
    )
    seen.extend(rows)
  }

  expect seen == animals.map(animal => animal.row)
}

test "paging goes by likelihood, and passes over no row for being long" {
  animals = List.filled_by(30, row => Animal {
    row,
    description: "x".repeat(if row % 2 == 0 { 500 } else { 1 }),
    sex: match row % 3 {
      0 => none
      1 => :female
      else => :male
    },
  })

  var seen = List<Int>()
  for _ in animals {
    asked = Request { id: "1", clues: [:sex(:female)], skip: seen.size }
    seen.extend(rows_in(answer(animals, is_current: true, asked)))
  }

  expect seen == List.filled_by(10, i => 3 * i + 1) + List.filled_by(10, i => 3 * i)
}

test "skipping past the end leaves everything out" {
  reply = answer(flock([1, 1]), is_current: true, Request { id: "1", skip: each(2, 3, 1 << 56) })
  expect reply.starts_with("possible 1 fit=2 shown=0 omitted=2\n")
}

test "the next check takes in the candidates that were left out" {
  reply = answer(flock([100; 50]) + [Animal { row: 50, sex: :male }], is_current: true, Request {
    id: "1",
  })

  expect not rows_in(reply).has(50) and reply.contains("\nnext sex ")
}

test "there's room for the longest candidate after the longest notes" {
  row = List.filled(6, "x".repeat(200)).join(",")
  listed = load([row, row])
  markings = Marking.all.map(which => "{which.field}=no").join(" ")
  asked = request_for(
    "tag=1 tag-color=red other-tag=1 species=goat sex=f color=red {markings} x={"y".repeat(200)}",
    id: "1".repeat(16),
  )
  reply = answer(listed.animals, is_current: false, asked)
  expect reply.size <= 1200 and rows_in(reply) == [2]
}

test "a row names each field that it can't confirm, once" {
  asked = request_for("tag=4 species=goat right1=7 sex=f color=red belt=no")
  expect answer(flock([1]), is_current: true, asked)
    .ends_with("\nrow 0 | x | unknown=tag,species,sex,color,belt\n")
}

test "a reply shows up to 100 bytes of the ignored fields" {
  (size, shown) = each((100, "x={"x".repeat(98)}"), (101, "x={"x".repeat(95)}..."))
  expect answer([], is_current: true, request_for("x=".pad_end(size, 'x')))
    == "unlisted 1 fit=0 shown=0 omitted=0\nignored {shown}\n"
}

test "whatever is typed, the reply fits in a datagram" (cell: Text, typed: List<u8>) {
  quoted = "\"{cell.replace("\"", "\"\"")}\""
  text = "{headings}{List.filled(6, quoted).join(",")}\nAna,47,goat,f,red,horns"
  first = cell.char_list().filter(c => c is '\r' | '\n' or not c.is_space()).first()
  if first is some(',' | '\r' | '\n') and (cell.has('\r') or cell.has('\n')) {
    expect roster.parse(text) fails sheet.DittoMarks { line: 2 }
    return
  }

  listed = roster.parse(text)
  for start in [
    "", "find ", "find 1 ", "find 1 tag=4", "find 1 color=", "find 1 right", "find 1 skip=",
    "find 1 owner=",
  ] {
    expect reply_to(listed, concat([start, typed])).size <= 1200
  }
}
