// How inclusions are written. In a fragment's text, `{{name}}` stands for the text of the fragment
// with that name, and `{{{{` stands for `{{` itself. Any other `{{` is an error, so that a mistyped
// inclusion can't leave a warning out of a manual.

const name_characters = ascii_set_where(c => c is 'a'..='z' | '0'..='9' | '-')

// The name of a fragment or a manual.
pub type Name = Text
  where 1 <= it.size <= 64 and it.bytes.all(c => name_characters.has(c)),
    "must be 1 to 64 lower-case letters, digits and hyphens"

pub type Piece = words(Str) | inclusion(Name)

// Returns the piece that `text` begins with and the text after it, or none if it begins with a
// malformed inclusion.
pub fn first_piece(text: Str) -> (Piece, Str)? {
  require not text.is_empty()

  if text.strip_prefix(`{{{{`) is some(rest) { return (:words(`{{`), rest) }
  if text.strip_prefix(`{{`) is some(opened) {
    (name, rest) = opened.cut_text(`}}`)
    return (:inclusion(try Name.of(name)), try rest)
  }

  (words, _) = text.cut_text(`{{`)
  (:words(words), text[words.size..])
}

// A text whose inclusions are all well formed.
pub type Source {
  pub readonly text: Text,
  pub readonly includes: List<Name>,  // Each name once, in order of first use.
}

pub data Malformed { line: Int }

pub fn parse(text: Str) -> Source {
  var includes = Set<Name>(), rest = text
  while not rest.is_empty() {
    (piece, after) = first_piece(rest)
      else fail Malformed { line: 1 + text[..text.size - rest.size].count("\n") }

    if piece is :inclusion(name) { includes.add(name) }
    rest = after
  }

  Source { text, includes: includes.keys() }
}
