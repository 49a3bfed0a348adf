// The colors that ear tags come in. Text is always in lower case here.

pub type TagColor = white | yellow | orange | red | pink | purple | blue | green | black | metal

const non_letters = ascii_set_where(c => c is not 'a'..='z')

// Tags fade. Each pair is written just once.
table resembles(a: TagColor, b: TagColor) -> Bool {
  :white  | :yellow => true
  :yellow | :orange => true
  :orange | :red    => true
  :red    | :pink   => true
  :pink   | :purple => true
  :purple | :blue   => true
  :blue   | :green  => true
  _       | _       => false
}

pub fn are_alike(a: TagColor, b: TagColor) -> Bool {
  // Neighbors among the first eight are.
  claim result == (a == b or ((Int(a) - Int(b)).abs() == 1 and max(Int(a), Int(b)) < 8))

  a == b or resembles(a, b) or resembles(b, a)
}

// Whether any whole run of letters is a color.
pub fn is_named_in(text: Str) -> Bool {
  text.split_in(non_letters).any(run => TagColor.from_name(run) is not none)
}

// These two also go by whole runs of letters, so "redd4" has no color.
pub fn at_start(text: Str) -> TagColor? {
  TagColor.from_name(try text.split_in(non_letters).first())
}

pub fn at_end(text: Str) -> TagColor? { TagColor.from_name(try text.split_in(non_letters).last()) }
