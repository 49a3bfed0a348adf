test "an owner can say that a marking is there, or that it isn't" {
  markings = parse("white face and polled; no ear notch, scar on left hip")
  expect markings.size == 3
  expect markings.get(:white_face) == true
  expect markings.get(:horns) == false
  expect markings.get(:ear_notch) == false
}

test "a marking that's listed both ways is unknown" { expect parse("horned, no horns").is_empty() }

test "a phrase with nothing on one side of a joiner isn't matched" {
  expect parse(each("black, brown, and white face", "horns/", "horns and")).is_empty()
}

test "owners can use each field's name" {
  marking = each(Marking.all)
  expect parse(marking.field).get(marking) == true
  expect parse("no {marking.field}").get(marking) == false
}

test "each everyday word names its marking, which can be denied" {
  for (marking, names) in [
    (Marking.horns, "horns,horned"),
    (:white_face, "white face,whiteface,bald face,baldy"),
    (:black_face, "black face,blackface"),
    (:belt, "belt,belted"),
    (:spots, "spots,spotted,patches"),
    (:blaze, "blaze"),
    (:star, "star"),
    (:socks, "socks,sock,stockings,white feet"),
    (:beard, "beard,bearded"),
    (:docked_tail, "docked tail,docked"),
    (:brand, "brand,branded"),
    (:wattles, "wattles"),
    (:ear_notch, "ear notch,notch,notched ear"),
  ] {
    for name in names.split(',') {
      expect (name, parse(name)) == (name, Map.of_pairs([(marking, true)]))
      expect (name, parse("no {name}")) == (name, Map.of_pairs([(marking, false)]))
    }
  }
}

test "each word for an animal without horns denies them" {
  expect parse(each("polled", "dehorned", "disbudded", "hornless"))
    == Map.of_pairs([(Marking.horns, false)])
}

// What an owner may write as one part of a phrase, and what it says by itself.
table Part | words: Str   | about: Marking? | has_it: Bool {
  horned   | "horned"     | :horns          | true
  polled   | "polled"     | :horns          | false
  no_horns | "no horns"   | :horns          | false
  face     | "white face" | :white_face     | true
  brand    | "brand"      | :brand          | true
  no_brand | "no-brand"   | :brand          | false
  notch    | "notch"      | :ear_notch      | true
  black    | "black"      | none            | true
  no_scar  | "no scar"    | none            | false
}

table Joiner | text: Str {
  word       | " and "
  slash      | "/"
  ampersand  | " & "
  plus       | "+"
}

data Phrase { first: Part, others: [(Joiner, Part)?; 2] }

fn Phrase.parts(self) -> List<Part> { [@first] + @others.filter_map(other => (try other).1) }

fn Phrase.written(self) -> Text {
  var text: Text = @first.words
  for other in @others {
    if other is some((joiner, part)) { text.add("{joiner.text}{part.words}") }
  }

  text
}

fn Phrase.is_clear(self) -> Bool {
  parts = @parts()
  parts.all(part => part.about is not none)
    and parts.map(part => part is :no_horns | :no_brand).is_sorted()
}

// Each marking that a clear phrase gives is known, unless one also gives the opposite.
fn expect_meaning(phrases: [Phrase], separator: Str) {
  markings = parse(phrases.map(phrase => phrase.written()).join(separator))
  parts = phrases.filter(phrase => phrase.is_clear()).flat_map(phrase => phrase.parts())
  for marking in Marking.all {
    is_given = parts.any(part => part.about == marking and part.has_it)
    is_denied = parts.any(part => part.about == marking and not part.has_it)
    expected: Bool? = if is_given == is_denied { none } else { is_given }
    expect markings.get(marking) == expected
  }
}

test "a phrase says all that its parts do, or else nothing" {
  joiner = each(Joiner.all)
  for first in Part.all {
    for second in Part.all {
      expect_meaning([Phrase { first, others: [(joiner, second), none] }], "")
      for third in Part.all {
        expect_meaning([Phrase { first, others: [(joiner, second), (joiner, third)] }], "")
      }
    }
  }
}

type Phrases = List<Phrase> where it.size <= 4

test "a cell says just what its clear phrases do" (phrases: Phrases) {
  expect_meaning(phrases, each(", ", ";"))
}

test "each question is about its own marking, and yes means that it's there" {
  expect Marking.all.map(marking => "{marking.field}: {marking.question}").join("\n") == """
    horns: Does it have horns?
    white-face: Is its face white?
    black-face: Is its face black?
    belt: Does it have a band of another color around its middle?
    spots: Does it have spots or patches?
    blaze: Does it have a white stripe down its face?
    star: Does it have a white mark on its forehead?
    socks: Are any of its feet white?
    beard: Does it have a beard?
    docked-tail: Is its tail docked?
    brand: Does it have a brand?
    wattles: Does it have wattles on its neck?
    ear-notch: Is either ear notched?
    """
}
