// The colors that ear tags come in. Each function takes lower-case text.

pub type TagColor = white | yellow | orange | red | pink | purple | blue | green | black | metal

const non_letters = ascii_set_where(c => c is not 'a'..='z')

// Whether any whole run of letters is a color.
pub fn is_named_in(text: Str) -> Bool {
  text.split_in(non_letters).any(run => TagColor.from_name(run) is not none)
}

// These two also go by whole runs of letters, so "redd4" has no color.
pub fn at_start(text: Str) -> TagColor? {
  TagColor.from_name(try text.split_in(non_letters).first())
}

pub fn at_end(text: Str) -> TagColor? { TagColor.from_name(try text.split_in(non_letters).last()) }
