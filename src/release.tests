import ./roster { Period }

const author = 1
const current = 2  // This reviewer is authorized on the draft's day.
const lapsed = 3   // This one was until the day before.

fn day(number: time.DayNumber) -> Date { Date.from_day_number(number) }

fn part(text: Str, approver_ids: [Int] = [current], is_warning: Bool = false) -> Part {
  Part { revision_id: 0, author_id: author, is_warning, source: syntax.parse(text), approver_ids }
}

fn draft(parts: [(Name, Part)]) -> Draft {
  reviewers: Roster = Map.of_pairs([
    (author, [Period { first_day: day(0), last_day: day(99) }]),
    (current, [Period { first_day: day(0), last_day: day(10) }]),
    (lapsed, [Period { first_day: day(0), last_day: day(9) }]),
  ])
  Draft("a", Map.of_pairs(parts), reviewers, day(10))
}

test "a lapsed approval does for ordinary text, but not for a warning" {
  problems = draft([
    ("a", part(`{{b}}{{c}}`, [lapsed])),
    ("b", part("Hot!", [lapsed], is_warning: true)),
    ("c", part("Sharp!", [lapsed, current], is_warning: true)),
  ]).problems()
  expect problems.unapproved.is_empty() and problems.unauthorized_warnings == ["b"]
}

test "what a warning leads to is named once, and only if it exists and lacks the approval itself" {
  problems = draft([
    ("a", part(`{{b}}{{c}}{{e}}{{f}}`, [lapsed])),
    ("b", part(`{{d}}{{x}}`, is_warning: true)),
    ("c", part(`{{e}}`, is_warning: true)),
    ("d", part(`{{e}}`)),
    ("e", part("50", [author, lapsed])),
    ("f", part("Hi.", [lapsed])),
    ("unused", part(`{{f}}`, is_warning: true)),
  ]).problems()
  expect problems.missing == ["x"] and problems.unauthorized_warnings == ["e"]
}

test "a warning that leads back to the root has the whole manual in it" {
  problems = draft([
    ("a", part(`{{b}}{{c}}`, [lapsed])),
    ("b", part(`{{a}}`, is_warning: true)),
    ("c", part("Hi.", [lapsed])),
  ]).problems()
  expect problems.circular == ["a", "b"] and problems.unauthorized_warnings == ["a", "c"]
}

test "a fragment in a warning is credited to its earliest approver who is authorized" {
  approvers = [lapsed, current]
  nested = draft([
    ("a", part(`{{b}}{{c}}`, approvers)),
    ("b", part(`{{c}}`, approvers, is_warning: true)),
    ("c", part("50", approvers)),
  ])
  expect nested.approver_of("a") == lapsed and nested.approver_of("c") == current
}

test "an author's own approval counts for nothing" {
  problems =
    draft([("a", part(`{{b}}`, [])), ("b", part("Hot!", [author], is_warning: true))]).problems()
  expect problems.unapproved == ["a", "b"] and problems.unauthorized_warnings == ["b"]
}

test "a missing fragment is named once" {
  expect draft([("a", part(`{{b}}{{x}}`)), ("b", part(`{{x}}{{y}}`))]).problems().missing
    == ["x", "y"]
  expect draft([]).problems().missing == ["a"]
}

test "the fragments in a loop are named, and not those that only lead to one or from one" {
  looped = draft([
    ("a", part(`{{b}}{{e}}`)),
    ("b", part(`{{c}}`)),
    ("c", part(`{{b}}{{d}}{{x}}`)),
    ("d", part(`{{e}}`)),
    ("e", part(`{{e}}`)),
  ])
  expect looped.problems().circular == ["b", "c", "e"]
}

test "among any four fragments, those named as circular are those that reach themselves" {
  names: List<Name> = ["b", "c", "d", "e"]
  root = part(`{{b}}{{c}}{{d}}{{e}}`)
  for edges in 0..1 << 16 {
    var reaches = List.filled_by(4, i => List.filled_by(4, j => ((edges >> (4 * i + j)) & 1) == 1))
    var parts: List<(Name, Part)> = [("a", root)]
    for i in 0..4 {
      var text = "."
      for j in 0..4 {
        if reaches[i][j] { text.add(`{{` + names[j] + `}}`) }
      }

      parts.push((names[i], part(text)))
    }

    for via in 0..4 {
      for i in 0..4 {
        for j in 0..4 {
          if reaches[i][via] and reaches[via][j] { reaches[i][j] = true }
        }
      }
    }

    circular = draft(parts).problems().circular
    for i in 0..4 { expect circular.has(names[i]) == reaches[i][i] }
  }
}

test "a fragment that the root doesn't lead to is no part of a draft" {
  stray = part(`{{a}}{{stray}}{{x}}`, [], is_warning: true)
  released = draft([("stray", stray), ("b", part("Hi.")), ("a", part(`{{b}}`))]).release()
  expect released.draft.parts.keys() == ["b", "a"]
}

test "a draft is released only if it has no problem of any kind" {
  expect draft([("a", part(`{{b}}`)), ("b", part("Hot!", is_warning: true))]).release().draft.root
    == "a"

  bad = each(
    part(`{{x}}`),
    part(`{{a}}`),
    part("Hi.", []),
    part("Hot!", [lapsed], is_warning: true),
  )
  expect draft([("a", part(`{{b}}`)), ("b", bad)]).release() fails Problems { .. }
}
