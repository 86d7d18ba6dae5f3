// Decides whether a manual may be published. It has no effects, and is given all of the facts.
import graph
import json { Json }
import time { Date }
import ./roster { Roster, is_authorized }
import ./syntax { Name, Source }

// The revision of a fragment that a manual would use.
pub data Part {
  revision_id: Int,
  author_id: Int,
  is_warning: Bool,
  source: Source,
  approver_ids: List<Int>,  // Earliest first.
}

// A manual as it stands on one day. `parts` has each fragment that exists and that `root` leads to.
pub data Draft { root: Name, parts: Map<Name, Part>, roster: Roster, day: Date }

// ## What the rules mean

pub spec fn includes(draft: Draft, outer: Name, inner: Name) -> Bool {
  draft.parts.get(outer) is some(part) and part.source.includes.has(inner)
}

// Each fragment in the chain includes the next.
pub spec fn is_chain(draft: Draft, chain: [Name]) -> Bool {
  every i in 1..chain.size { includes(draft, chain[i - 1], chain[i]) }
}

pub spec fn starts_at_root(draft: Draft, chain: [Name]) -> Bool {
  chain.size >= 1 and chain[0] == draft.root and is_chain(draft, chain)
}

// The chain leads from a fragment back to itself.
pub spec fn is_loop(draft: Draft, chain: [Name]) -> Bool {
  chain.size >= 2 and is_chain(draft, chain) and chain[0] == chain[chain.size - 1]
}

pub spec fn is_missing(draft: Draft, name: Name) -> Bool {
  not draft.parts.has(name)
    and (name == draft.root or any _, part in draft.parts { part.source.includes.has(name) })
}

pub spec fn is_approved(part: Part) -> Bool {
  any id in part.approver_ids { id != part.author_id }
}

pub spec fn has_authorized_approval(draft: Draft, part: Part) -> Bool {
  any id in part.approver_ids {
    id != part.author_id and is_authorized(draft.roster, id, draft.day)
  }
}

// ## A draft that may be published

// Publishing takes one of these, and only this module can make one.
pub type Release { pub readonly draft: Draft }
  // Whatever a reader can get to from the root exists, and someone other than its author approved
  // it.
  claim every chain: List<Name> {
    if starts_at_root(@draft, chain) {
      @draft.parts.get(chain[chain.size - 1]) is some(part) and is_approved(part)
    }
  }
  // Someone who is authorized that day stands behind every warning.
  claim every _, part in @draft.parts {
    if part.is_warning { has_authorized_approval(@draft, part) }
  }
  // Nothing includes itself.
  claim every chain: List<Name> { not is_loop(@draft, chain) }

// Fails with the draft's problems, if it has any.
pub fn Draft.release(take self) -> Release {
  claim succeeds == (old self).problems().is_empty()
  claim if succeeds { identical(result.draft, old self) }

  problems = @problems()
  if not problems.is_empty() { fail problems }
  Release { draft: self }
}

// ## Finding the problems

// The fragments that stop a manual from being published. One may be in several lists.
pub data Problems is Json {
  missing: List<Name>,
  circular: List<Name>,
  unapproved: List<Name>,
  unauthorized_warnings: List<Name>,
}

pub fn Problems.is_empty(self) -> Bool {
  @missing.is_empty()
    and @circular.is_empty()
    and @unapproved.is_empty()
    and @unauthorized_warnings.is_empty()
}

pub fn Draft.problems(self) -> Problems {
  claim every name: Name { result.missing.has(name) == is_missing(self, name) }
  claim every chain: List<Name> {
    if is_loop(self, chain) {
      any name in chain { result.circular.has(name) }
    }
  }

  claim every name: Name {
    result.unapproved.has(name) == (@parts.get(name) is some(part) and not is_approved(part))
  }

  claim every name: Name {
    result.unauthorized_warnings.has(name)
      == (@parts.get(name) is some(part)
        and part.is_warning
        and not has_authorized_approval(self, part))
  }

  Problems {
    missing: @missing(),
    circular: @circular(),
    unapproved: @names_where(part => part.approver_ids.all(id => id == part.author_id)),
    unauthorized_warnings: @names_where(part => part.is_warning and @approver_of(part) is none),
  }
}

// Returns the earliest approver whose approval is enough to publish the part.
pub fn Draft.approver_of(self, part: Part) -> Int? {
  claim (result is not none)
    == if part.is_warning { has_authorized_approval(self, part) } else { is_approved(part) }
  claim if result is some(id) { part.approver_ids.has(id) and id != part.author_id }
  claim if result is some(id) and part.is_warning { is_authorized(@roster, id, @day) }

  part.approver_ids.first_where(id => {
    id != part.author_id and (not part.is_warning or roster.authorizes(@roster, id, @day))
  })
}

fn Draft.names_where(self, is_wanted: fn(Part) -> Bool) -> List<Name> {
  @parts.keys().filter(name => is_wanted(@parts[name]))
}

fn Draft.missing(self) -> List<Name> {
  claim every name: Name { result.has(name) == is_missing(self, name) }

  var needed = Set.of([copy @root])
  for _, part in @parts {
    invariant every name: Name {
      needed.has(name)
        == (name == @root
          or any outer, done in @parts { not _rest.has(outer) and done.source.includes.has(name) })
    }

    needed.extend(part.source.includes)
  }

  needed.keys().filter(name => not @parts.has(name))
}

// Returns the fragments that include themselves. An inclusion leads to a lower rank unless it's
// part of a loop. No loop can go down all the way round, so each has a fragment in the result even
// if the ranks were wrong.
fn Draft.circular(self) -> List<Name> {
  claim every chain: List<Name> {
    if is_loop(self, chain) {
      any name in chain { result.has(name) }
    }
  }

  ranks = @ranks()
  circular = @names_where_not_descending(ranks)
  prove every chain: List<Name> {
    if is_loop(self, chain) {
      any name in chain { circular.has(name) }
    }
  } by {
    ranks_fall_along(self, ranks, circular, chain)
  }

  circular
}

fn Draft.names_where_not_descending(self, ranks: Map<Name, Int>) -> List<Name> {
  claim every outer: Name {
    every inner: Name {
      if includes(self, outer, inner) and not result.has(outer) {
        rank(ranks, inner) < rank(ranks, outer)
      }
    }
  }

  @parts.keys().filter(outer => {
    @parts[outer].source.includes.any(inner => rank(ranks, inner) >= rank(ranks, outer))
  })
}

// A missing fragment includes nothing, so it ranks below all of the others.
fn rank(ranks: Map<Name, Int>, name: Name) -> Int { ranks.get(name) else -1 }

// Fragments that lead to each other share a rank, which is above that of any other that they lead
// to.
fn Draft.ranks(self) -> Map<Name, Int> {
  var nodes = Map<Name, Int>()
  for name, _ in @parts { nodes[name] = nodes.size }

  var inclusions = graph.Graph.new()
  for _, part in @parts {
    inclusions.add_all(part.source.includes.filter_map(name => nodes.get(name)))
    inclusions.end_node()
  }

  components = inclusions.strongly_connected_components()
  Map.of_pairs(nodes.map((name, node) => (copy name, Int(components.labels[node]))))
}

proof fn ranks_fall_along(draft: Draft, ranks: Map<Name, Int>, named: [Name], chain: [Name]) {
  require every outer: Name {
    every inner: Name {
      if includes(draft, outer, inner) and not named.has(outer) {
        rank(ranks, inner) < rank(ranks, outer)
      }
    }
  }

  claim if chain.size >= 2
      and is_chain(draft, chain)
      and every name in chain { not named.has(name) } {
    rank(ranks, chain[chain.size - 1]) < rank(ranks, chain[0])
  }

  if chain.size > 2 {
    ranks_fall_along(draft, ranks, named, chain[..chain.size - 1])
  }
}
