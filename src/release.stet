// Decides whether a manual may be published. It has no effects, and is given all of the facts.
import json { Json }
import time { Date }
import ./chains { leads_to }
import ./roster { Roster, is_authorized }
import ./syntax { Name, Source }

// The revision of a fragment that a manual would use.
pub data Part {
  revision_id: Int,
  author_id: Int,
  is_warning: Bool,
  source: Source,
  approver_ids: List<Int>,  // Earliest first.
}

pub type Parts = Map<Name, Part>

// A manual as it stands on one day. `parts` has each fragment that exists and that `root` leads to.
pub data Draft { root: Name, parts: Parts, roster: Roster, day: Date }

// ## What the rules mean

// A reader of the manual gets to this fragment.
pub spec fn is_needed(parts: Parts, root: Name, name: Name) -> Bool {
  name == root or leads_to(parts, root, name)
}

pub spec fn is_missing(draft: Draft, name: Name) -> Bool {
  not draft.parts.has(name)
    and (name == draft.root or any _, part in draft.parts { part.source.includes.has(name) })
}

pub spec fn is_approved(part: Part) -> Bool {
  any id in part.approver_ids { id != part.author_id }
}

pub spec fn has_authorized_approval(draft: Draft, part: Part) -> Bool {
  any id in part.approver_ids {
    id != part.author_id and is_authorized(draft.roster, id, draft.day)
  }
}

// ## A draft that may be published

// Publishing takes one of these, and only this module can make one.
pub type Release { pub readonly draft: Draft }
  // Whatever a reader can get to from the root exists, and someone other than its author approved
  // it.
  claim every name: Name {
    if is_needed(@draft.parts, @draft.root, name) {
      @draft.parts.get(name) is some(part) and is_approved(part)
    }
  }
  // Someone who is authorized that day stands behind every warning.
  claim every _, part in @draft.parts {
    if part.is_warning { has_authorized_approval(@draft, part) }
  }
  // Nothing includes itself.
  claim every name: Name { not leads_to(@draft.parts, name, name) }

// Fails with the draft's problems, if it has any.
pub fn Draft.release(take self) -> Release {
  claim succeeds == (old self).problems().is_empty()
  claim if succeeds { identical(result.draft, old self) }

  problems = @problems()
  if not problems.is_empty() { fail problems }
  Release { draft: self }
}

// ## Finding the problems

// The fragments that stop a manual from being published. One may be in several lists.
pub data Problems is Json {
  missing: List<Name>,
  circular: List<Name>,
  unapproved: List<Name>,
  unauthorized_warnings: List<Name>,
}

pub fn Problems.is_empty(self) -> Bool {
  @missing.is_empty()
    and @circular.is_empty()
    and @unapproved.is_empty()
    and @unauthorized_warnings.is_empty()
}

pub fn Draft.problems(self) -> Problems {
  claim every name: Name { result.missing.has(name) == is_missing(self, name) }
  claim every name: Name { result.circular.has(name) == leads_to(@parts, name, name) }
  claim every name: Name {
    result.unapproved.has(name) == (@parts.get(name) is some(part) and not is_approved(part))
  }

  claim every name: Name {
    result.unauthorized_warnings.has(name)
      == (@parts.get(name) is some(part)
        and part.is_warning
        and not has_authorized_approval(self, part))
  }

  Problems {
    missing: @missing(),
    circular: chains.circular(@parts),
    unapproved: @names_where(part => part.approver_ids.all(id => id == part.author_id)),
    unauthorized_warnings: @names_where(part => part.is_warning and @approver_of(part) is none),
  }
}

// Returns the earliest approver whose approval is enough to publish the part.
pub fn Draft.approver_of(self, part: Part) -> Int? {
  claim (result is not none)
    == if part.is_warning { has_authorized_approval(self, part) } else { is_approved(part) }
  claim if result is some(id) { part.approver_ids.has(id) and id != part.author_id }
  claim if result is some(id) and part.is_warning { is_authorized(@roster, id, @day) }

  part.approver_ids.first_where(id => {
    id != part.author_id and (not part.is_warning or roster.authorizes(@roster, id, @day))
  })
}

fn Draft.names_where(self, is_wanted: fn(Part) -> Bool) -> List<Name> {
  @parts.keys().filter(name => is_wanted(@parts[name]))
}

fn Draft.missing(self) -> List<Name> {
  claim every name: Name { result.has(name) == is_missing(self, name) }

  var needed = Set.of([copy @root])
  for _, part in @parts {
    invariant every name: Name {
      needed.has(name)
        == (name == @root
          or any outer, done in @parts { not _rest.has(outer) and done.source.includes.has(name) })
    }

    needed.extend(part.source.includes)
  }

  needed.keys().filter(name => not @parts.has(name))
}
