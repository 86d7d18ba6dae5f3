// Decides whether a manual may be published. It has no effects, and is given all of the facts.
import json { Json }
import time { Date }
import ./chains { is_in_warning, is_needed, leads_to }
import ./roster { Roster, is_authorized }
import ./syntax { Name, Source }

// The revision of a fragment that a manual would use.
pub data Part {
  revision_id: Int,
  author_id: Int,
  is_warning: Bool,
  source: Source,
  approver_ids: List<Int>,  // Earliest first.
}

pub type Parts = Map<Name, Part>

// A manual as it stands on one day.
pub type Draft {
  pub readonly root: Name,
  pub readonly parts: Parts,
  pub readonly roster: Roster,
  pub readonly day: Date,
  in_warnings: Set<Name>,
}
  // So a fragment that the manual doesn't use can't hold it up, or be listed in its publication.
  claim every name, _ in @parts { is_needed(@parts, @root, name) }
  claim every name: Name { @in_warnings.has(name) == is_in_warning(@parts, name) }

// Keeps just the parts that the root leads to.
pub fn Draft.new(root: Name, take parts: Parts, take roster: Roster, day: Date) -> Draft {
  claim every name: Name {
    result.parts.get(name) == if is_needed(parts, root, name) { parts.get(name) } else { none }
  }

  claim result.root == root and identical(result.roster, roster) and result.day == day

  needed = chains.needed(parts, root)
  spec given = parts
  parts.retain((name, _) => needed.has(name))
  proof chains.needs_are_kept(given, parts, root)
  in_warnings = chains.in_warnings(parts)
  Draft { root, parts, roster, day, in_warnings }
}

// ## What the rules mean

pub spec fn is_missing(draft: Draft, name: Name) -> Bool {
  is_needed(draft.parts, draft.root, name) and not draft.parts.has(name)
}

pub spec fn is_approved(part: Part) -> Bool {
  any id in part.approver_ids { id != part.author_id }
}

pub spec fn has_authorized_approval(draft: Draft, part: Part) -> Bool {
  any id in part.approver_ids {
    id != part.author_id and is_authorized(draft.roster, id, draft.day)
  }
}

pub spec fn is_at_fault(draft: Draft, name: Name) -> Bool {
  if leads_to(draft.parts, name, name) { return true }
  part = draft.parts.get(name) else return is_missing(draft, name)
  not is_approved(part)
    or is_in_warning(draft.parts, name) and not has_authorized_approval(draft, part)
}

// ## A draft that may be published

// Publishing takes one of these, and only this module can make one.
pub type Release { pub readonly draft: Draft }
  // Its parts are exactly what a reader can get to from the root.
  claim every name: Name {
    @draft.parts.has(name) == is_needed(@draft.parts, @draft.root, name)
  }
  // Someone other than its author approved each of them.
  claim every _, part in @draft.parts { is_approved(part) }
  // Someone who is authorized that day stands behind every word of a warning.
  claim every name, part in @draft.parts {
    if is_in_warning(@draft.parts, name) { has_authorized_approval(@draft, part) }
  }
  // Nothing includes itself.
  claim every name: Name { not leads_to(@draft.parts, name, name) }

// Fails with the draft's problems, if it has any.
pub fn Draft.release(take self) -> Release {
  claim succeeds == (old self).problems().is_empty()
  claim if succeeds { identical(result.draft, old self) }
  claim if fails Problems(named) { named == (old self).problems() }

  // A sound manual is never refused.
  claim if fails {
    any name: Name { is_at_fault(old self, name) }
  }

  problems = @problems()
  if not problems.is_empty() {
    spec listed =
      problems.missing + problems.circular + problems.unapproved + problems.unauthorized_warnings
    prove is_at_fault(self, listed[0])
    fail problems
  }

  Release { draft: self }
}

// ## Finding the problems

// The fragments that stop a manual from being published. One may be in several lists.
pub data Problems is Json {
  missing: List<Name>,
  circular: List<Name>,
  unapproved: List<Name>,
  unauthorized_warnings: List<Name>,
}

pub const no_problems = Problems {
  missing: [],
  circular: [],
  unapproved: [],
  unauthorized_warnings: [],
}

pub fn Problems.is_empty(self) -> Bool {
  @missing.is_empty()
    and @circular.is_empty()
    and @unapproved.is_empty()
    and @unauthorized_warnings.is_empty()
}

pub fn Draft.problems(self) -> Problems {
  claim every name: Name { result.missing.has(name) == is_missing(self, name) }
  claim every name: Name { result.circular.has(name) == leads_to(@parts, name, name) }
  claim every name: Name {
    result.unapproved.has(name) == (@parts.get(name) is some(part) and not is_approved(part))
  }

  claim every name: Name {
    result.unauthorized_warnings.has(name)
      == (@parts.get(name) is some(part)
        and is_in_warning(@parts, name)
        and not has_authorized_approval(self, part))
  }

  Problems {
    missing: @missing(),
    circular: chains.circular(@parts),
    unapproved: @names_where((_, part) => part.approver_ids.all(id => id == part.author_id)),
    unauthorized_warnings: @names_where(
      (name, _) => @in_warnings.has(name) and @approver_of(name) is none
    ),
  }
}

// Returns the earliest approver whose approval is enough to publish the part.
pub fn Draft.approver_of(self, name: Name) -> Int? {
  require @parts.has(name)
  spec given = @parts[name]
  claim (result is not none)
    == if is_in_warning(@parts, name) {
      has_authorized_approval(self, given)
    } else {
      is_approved(given)
    }

  claim if result is some(id) { given.approver_ids.has(id) and id != given.author_id }
  claim if result is some(id) and is_in_warning(@parts, name) { is_authorized(@roster, id, @day) }

  part = @parts[name]
  part.approver_ids.first_where(id => {
    id != part.author_id and (not @in_warnings.has(name) or roster.authorizes(@roster, id, @day))
  })
}

fn Draft.names_where(self, is_wanted: fn(Name, Part) -> Bool) -> List<Name> {
  @parts.keys().filter(name => is_wanted(name, @parts[name]))
}

fn Draft.missing(self) -> List<Name> {
  claim every name: Name { result.has(name) == is_missing(self, name) }

  var needed = Set.of([copy @root])
  for _, part in @parts {
    invariant every name: Name {
      needed.has(name)
        == (name == @root
          or any outer, done in @parts { not _rest.has(outer) and done.source.includes.has(name) })
    }

    needed.extend(part.source.includes)
  }

  proof chains.needs_are_included(@parts, @root)
  needed.keys().filter(name => not @parts.has(name))
}
