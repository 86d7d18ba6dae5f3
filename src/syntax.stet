// How inclusions are written. In a fragment's text, `{{name}}` stands for the text of the fragment
// with that name, and `{{{{` stands for `{{` itself. Any other `{{` is an error, which catches most
// mistyped inclusions. One that has no `{{`, such as `{name}}`, is ordinary words.

const name_characters = ascii_set_where(c => c is 'a'..='z' | '0'..='9' | '-')

// The name of a fragment or a manual.
pub type Name = Text
  where 1 <= it.size <= 64 and it.bytes.all(c => name_characters.has(c)),
    "must be 1 to 64 lower-case letters, digits and hyphens"

// ## What a text means

// All of `text` that comes before the first `mark`, if it has one.
pub spec fn up_to(text: [u8], mark: [u8]) -> [u8] { text[..text.find_bytes(mark) else text.size] }

// A text is a series of pieces, each of them an inclusion or some words.
pub spec fn starts_with_inclusion(text: [u8]) -> Bool {
  text.starts_with(`{{`) and not text.starts_with(`{{{{`)
}

pub spec fn first_name(text: [u8]) -> [u8] {
  require starts_with_inclusion(text)

  up_to(text[2..], `}}`)
}

pub spec fn first_words(text: [u8]) -> [u8] {
  if text.starts_with(`{{{{`) { `{{` } else { up_to(text, `{{`) }
}

pub spec fn after_first(text: [u8]) -> [u8] {
  claim if text.size > 0 { result.size < text.size }

  if text.starts_with(`{{{{`) { return text[4..] }
  if text.starts_with(`{{`) { return text[min(first_name(text).size + 4, text.size)..] }
  text[first_words(text).size..]
}

pub spec fn is_name(name: [u8]) -> Bool {
  1 <= name.size <= 64 and every c in name { 'a' <= c <= 'z' or '0' <= c <= '9' or c == '-' }
}

pub spec fn starts_malformed(text: [u8]) -> Bool {
  starts_with_inclusion(text) and not (text[2..].contains(`}}`) and is_name(first_name(text)))
}

pub spec fn is_well_formed(text: [u8]) -> Bool {
  decreases text.size

  text.size == 0 or not starts_malformed(text) and is_well_formed(after_first(text))
}

pub spec fn has_inclusion(text: [u8], name: [u8]) -> Bool {
  decreases text.size

  if text.size == 0 { return false }
  starts_with_inclusion(text) and first_name(text) == name or has_inclusion(after_first(text), name)
}

// ## Reading a text

pub type Piece = words(Str) | inclusion(Name)

// Returns the piece that `text` begins with and the text after it, or none if it begins with a
// malformed inclusion.
pub fn first_piece(text: Str) -> (Piece, Str)? {
  require not text.is_empty()
  claim (result is none) == starts_malformed(text)
  claim if result is some((_, rest)) { rest == after_first(text) }
  claim if result is some((:words(words), _)) {
    not starts_with_inclusion(text) and words == first_words(text)
  }

  claim if result is some((:inclusion(name), _)) {
    starts_with_inclusion(text) and name == first_name(text)
  }

  if text.strip_prefix(`{{{{`) is some(rest) { return (:words(`{{`), rest) }
  if text.strip_prefix(`{{`) is some(opened) {
    (name, rest) = opened.cut_text(`}}`)
    return (:inclusion(try Name.of(name)), try rest)
  }

  (words, _) = text.cut_text(`{{`)
  (:words(words), text[words.size..])
}

// A text whose inclusions are all well formed.
pub type Source {
  pub readonly text: Text,
  pub readonly includes: List<Name>,  // Each name once, in order of first use.
}
  claim is_well_formed(@text)
  claim every name: Name { @includes.has(name) == has_inclusion(@text, name) }

pub data Malformed { line: Int }

pub fn parse(text: Str) -> Source {
  claim succeeds == is_well_formed(text)
  claim if succeeds { result.text == text }

  var includes = Set<Name>(), rest = text
  while not rest.is_empty() {
    invariant is_well_formed(rest) == is_well_formed(text)
    invariant every name: Name {
      has_inclusion(text, name) == (includes.has(name) or has_inclusion(rest, name))
    }

    (piece, after) = first_piece(rest)
      else fail Malformed { line: 1 + text[..text.size - rest.size].count("\n") }

    if piece is :inclusion(name) { includes.add(name) }
    rest = after
  }

  Source { text, includes: includes.keys() }
}
