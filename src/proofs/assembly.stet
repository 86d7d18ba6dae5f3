// Why expanding a text comes to an end, and why `assemble` writes it out.
part of assembly

// ## Expanding ends

spec fn is_below(release: Release, text: [u8], name: Name) -> Bool {
  any first, _ in release.draft.parts {
    has_inclusion(text, first) and is_needed(release.draft.parts, first, name)
  }
}

// How many fragments the text leads to.
spec fn count_below(release: Release, text: [u8]) -> Int {
  release.draft.parts.keys().count(name => is_below(release, text, name))
}

// An included fragment is below the text, and it isn't below itself.
proof fn less_is_below(release: Release, text: [u8]) {
  require text.size > 0
  claim count_below(release, after_first(text)) <= count_below(release, text)
  claim if starts_with_inclusion(text) and part_named(release, first_name(text)) is some(name) {
    count_below(release, release.draft.parts[name].source.text) < count_below(release, text)
  }

  parts = release.draft.parts
  chains.chains_join(parts)
  fewer_pass(
    parts.keys(),
    name => is_below(release, after_first(text), name),
    name => is_below(release, text, name),
  )
  if starts_with_inclusion(text) and part_named(release, first_name(text)) is some(first) {
    inner = parts[first].source.text
    prove is_below(release, text, first) and not is_below(release, inner, first)
    fewer_pass(
      parts.keys(),
      name => is_below(release, inner, name),
      name => is_below(release, text, name),
    )
  }
}

proof fn fewer_pass(names: [Name], strict: fn(Name) -> Bool, loose: fn(Name) -> Bool) {
  require every name in names {
    if strict(name) { loose(name) }
  }

  claim names.count(strict) <= names.count(loose)
  claim if any name in names { loose(name) and not strict(name) } {
    names.count(strict) < names.count(loose)
  }
}

// ## Nothing is left out

proof fn has_every_part(release: Release) {
  spec whole = full_text(release, release.draft.root)
  claim every name, _ in release.draft.parts { whole.contains(full_text(release, name)) }

  (parts, root) = (release.draft.parts, release.draft.root)
  prove appears_at(whole, whole, 0)
  prove every outer: Name {
    every inner: Name {
      if chains.includes(parts, outer, inner) and whole.contains(full_text(release, outer)) {
        whole.contains(full_text(release, inner))
      }
    }
  } by {
    has_included_text(release, parts[outer].source.text, inner)
  }

  prove every name, _ in parts { whole.contains(full_text(release, name)) } by {
    chains.enters(parts, root, name, other => not whole.contains(full_text(release, other)))
  }
}

proof fn has_included_text(release: Release, text: [u8], name: Name) {
  require has_inclusion(text, name)
  decreases text.size
  claim expanded(release, text).contains(full_text(release, name))

  if starts_with_inclusion(text) and first_name(text) == name {
    prove appears_at(expanded(release, text), full_text(release, name), 0)
  } else {
    has_included_text(release, after_first(text), name)
  }
}

// ## Where the open fragments are in the whole text

spec fn end_of(release: Release, open: Open) -> Int {
  open.start + full_text(release, open.name).size
}

// Where the rest of the fragment's text goes.
spec fn resumes_at(release: Release, open: Open) -> Int {
  end_of(release, open) - expanded(release, open.rest).size
}

spec fn is_placed(release: Release, whole: [u8], open: Open) -> Bool {
  (resumes, end) = (resumes_at(release, open), end_of(release, open))
  open.start <= resumes
    and end <= whole.size
    and whole[open.start..end] == full_text(release, open.name)
    and whole[resumes..end] == expanded(release, open.rest)
}

// Each fragment resumes where the one inside it ends, and the innermost where the output ends.
spec fn is_laid_out(release: Release, whole: [u8], stack: [Open], done: Int) -> Bool {
  decreases stack.size

  open = stack.last() else return done == whole.size
  is_placed(release, whole, open)
    and resumes_at(release, open) == done
    and is_laid_out(release, whole, stack[..stack.size - 1], end_of(release, open))
}

// ## The steps of `assemble`

proof fn closes(release: Release, whole: [u8], outer: [Open], open: Open, done: Int) {
  require is_laid_out(release, whole, outer + [open], done), open.rest.size == 0
  claim is_laid_out(release, whole, outer, done)
  claim open.start <= done <= whole.size
    and whole[open.start..done] == full_text(release, open.name)
}

spec fn piece_text(release: Release, piece: Piece) -> [u8] {
  match piece {
    :words(words) => words
    :inclusion(name) => full_text(release, name)
  }
}

// The whole text has `next` at `done`, and the stack has what comes after that.
spec fn goes_on_with(release: Release, whole: [u8], stack: [Open], done: Int, next: [u8]) -> Bool {
  0 <= done
    and done + next.size <= whole.size
    and whole[done..done + next.size] == next
    and is_laid_out(release, whole, stack, done + next.size)
}

proof fn reads_piece(
  release: Release,
  whole: [u8],
  outer: [Open],
  open: Open,
  done: Int,
  piece: Piece,
  rest: Str,
) {
  require is_laid_out(release, whole, outer + [open], done)
  require open.rest.size > 0, rest == after_first(open.rest)
  require match piece {
    :words(words) => not starts_with_inclusion(open.rest) and words == first_words(open.rest)
    :inclusion(name) => starts_with_inclusion(open.rest) and name == first_name(open.rest)
  }

  claim goes_on_with(
    release,
    whole,
    outer + [Open { name: open.name, start: open.start, rest }],
    done,
    piece_text(release, piece),
  )

  prove expanded(release, open.rest) == piece_text(release, piece) + expanded(release, rest)
}

proof fn opens(release: Release, whole: [u8], outer: [Open], name: Name, start: Size) {
  require goes_on_with(release, whole, outer, start, full_text(release, name))
  claim if release.draft.parts.get(name) is some(part) {
    is_laid_out(release, whole, outer + [Open { name, start, rest: part.source.text }], start)
  }
}
