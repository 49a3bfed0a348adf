// Text that goes on one line of a reply.

// Outside text that can go in a reply, where it can't begin a line of its own.
pub type OneLine = Text where not it.has('\n')

// Cuts text to at most `max_size` bytes, and marks where it was cut.
pub fn shorten(text: Str, max_size: Size) -> Text {
  require max_size >= 3
  claim result.size <= max_size
  claim if text.size <= max_size { result == text }
  claim if not text.has('\n') { not result.has('\n') }

  if text.size <= max_size { text } else { "{text.first_bytes(max_size - 3)}..." }
}

expect shorten("Muñoz", 6) == "Muñoz"
expect shorten("Muñoz Ranch", 6) == "Mu..."
