// Puts a manual's text together, by replacing each inclusion with the text that it stands for.
import ./chains { is_needed }
import ./release { Release }
import ./syntax {
  Name, Piece, after_first, first_name, first_words, has_inclusion, starts_with_inclusion,
}

part proofs/assembly

// ## What a manual says

// `text` with each inclusion replaced by that fragment's text, whose own are replaced in turn.
pub spec fn expanded(release: Release, text: [u8]) -> [u8] {
  decreases (count_below(release, text), text.size)

  if text.size == 0 { return [] }
  proof less_is_below(release, text)
  rest = expanded(release, after_first(text))
  if not starts_with_inclusion(text) { return first_words(text) + rest }
  name = part_named(release, first_name(text)) else return rest
  expanded(release, release.draft.parts[name].source.text) + rest
}

pub spec fn part_named(release: Release, spelling: [u8]) -> Name? {
  release.draft.parts.keys().first_where(name => name == spelling)
}

pub spec fn full_text(release: Release, name: Name) -> [u8] {
  part = release.draft.parts.get(name) else return []
  expanded(release, part.source.text)
}

// ## Writing it out

// A fragment that's being written out: where it began in the output, and what's left of its text.
type Open { name: Name, start: Size, rest: Str }

// Returns none if the text would have over `max_bytes`.
//
// It keeps its own stack, so nesting has no limit. A fragment is expanded once and copied from the
// output after that, so reuse can't make it take longer than its input and its output.
pub fn assemble(release: Release, max_bytes: Size) -> Text? {
  spec whole = full_text(release, release.draft.root)
  claim (result is not none) == (whole.size <= max_bytes)
  claim if result is some(text) { text == whole }

  // Nothing is left out or cut short, so neither is a warning.
  claim every name, _ in release.draft.parts {
    if result is some(text) { text.bytes.contains(full_text(release, name)) }
  } by {
    has_every_part(release)
  }

  draft = release.draft
  var output = "", written = Map<Name, (Size, Size)>()
  var stack: List<Open> = [
    Open { name: draft.root, start: 0, rest: draft.parts[draft.root].source.text },
  ]
  while stack.pop() is some(open) {
    invariant output.size <= max_bytes and output.bytes.is_prefix_of(whole)
    invariant is_laid_out(release, whole, stack, output.size)
    invariant every name, (start, end) in written {
      start <= end <= output.size and whole[start..end] == full_text(release, name)
    }

    if open.rest.is_empty() {
      proof closes(release, whole, stack, open, output.size)
      written[open.name] = (open.start, output.size)
      continue
    }

    (piece, rest) = syntax.first_piece(open.rest) else panic("a Source is well formed")
    proof reads_piece(release, whole, stack, open, output.size, piece, rest)
    stack.push(Open { name: open.name, start: open.start, rest })
    match piece {
      :words(words) => output.add(words)
      :inclusion(name) => if written.get(name) is some((start, end)) {
        prove output.bytes[start..end] == full_text(release, name)
        output.add(copy output[start..end])
      } else {
        proof opens(release, whole, stack, name, output.size)
        stack.push(Open { name, start: output.size, rest: draft.parts[name].source.text })
      }
    }

    if output.size > max_bytes { return none }
  }

  output
}
