// Puts a manual's text together, by replacing each inclusion with the text that it stands for.
import ./release { Release }
import ./syntax { Name }

// A fragment that's being written out: where it began in the output, and what's left of its text.
type Open { name: Name, start: Size, rest: Str }

// Returns none if the text would have over `max_bytes`.
//
// It keeps its own stack, so nesting has no limit. A fragment is expanded once and copied from the
// output after that, so reuse can't make it take longer than its input and its output.
pub fn assemble(release: Release, max_bytes: Size) -> Text? {
  claim if result is some(text) { text.size <= max_bytes }

  draft = release.draft
  var output = "", written = Map<Name, (Size, Size)>()
  var stack: List<Open> = [
    Open { name: draft.root, start: 0, rest: draft.parts[draft.root].source.text },
  ]
  while stack.pop() is some(open) {
    if open.rest.is_empty() {
      written[open.name] = (open.start, output.size)
      continue
    }

    (piece, rest) = syntax.first_piece(open.rest) else panic("a Source is well formed")
    stack.push(Open { name: open.name, start: open.start, rest })
    match piece {
      :words(words) => output.add(words)
      :inclusion(name) => if written.get(name) is some((start, end)) {
        output.add(copy output[start..end])
      } else {
        stack.push(Open { name, start: output.size, rest: draft.parts[name].source.text })
      }
    }

    if output.size > max_bytes { return none }
  }

  output
}
