// Follows chains of inclusions, to find the fragments that a manual needs, those that are in its
// warnings, and those that include themselves.
import graph
import ./release { Parts }
import ./syntax { Name }

part proofs/chains

// ## What the words mean

pub spec fn includes(parts: Parts, outer: Name, inner: Name) -> Bool {
  parts.get(outer) is some(part) and part.source.includes.has(inner)
}

// Unlike a list of the program's, this may have any length.
pub spec data Chain { names: List<Name> }

// The chain goes from `outer` to `inner`, and each fragment in it includes the next.
pub spec fn links(parts: Parts, chain: [Name], outer: Name, inner: Name) -> Bool {
  chain.size >= 2
    and chain[0] == outer
    and chain[chain.size - 1] == inner
    and every i in 1..chain.size { includes(parts, chain[i - 1], chain[i]) }
}

// `outer` includes `inner`, directly or through any chain.
pub spec fn leads_to(parts: Parts, outer: Name, inner: Name) -> Bool {
  opaque

  any chain: Chain { links(parts, chain.names, outer, inner) }
}

// A reader of the manual gets to this fragment.
pub spec fn is_needed(parts: Parts, root: Name, name: Name) -> Bool {
  name == root or leads_to(parts, root, name)
}

// A reader takes this fragment's words for a warning's, whether or not it's marked itself.
pub spec fn is_in_warning(parts: Parts, name: Name) -> Bool {
  any warning, part in parts { part.is_warning and is_needed(parts, warning, name) }
}

spec fn share_a_loop(parts: Parts, a: Name, b: Name) -> Bool {
  leads_to(parts, a, b) and leads_to(parts, b, a)
}

// ## Searching

pub fn needed(parts: Parts, root: Name) -> Set<Name> {
  claim every name: Name { result.has(name) == is_needed(parts, root, name) }

  found = search_down(parts, [copy root], Set())
  proof has_all_below(parts, found)
  found
}

pub fn in_warnings(parts: Parts) -> Set<Name> {
  claim every name: Name { result.has(name) == is_in_warning(parts, name) }

  found = search_down(parts, parts.keys().filter(name => parts[name].is_warning), Set())
  proof has_all_below(parts, found)
  found
}

// The answer is right whatever the ranks are. They only make it fast: each search begins with
// everything below its own loop settled, so it goes no further than that.
pub fn circular(parts: Parts) -> List<Name> {
  claim every name: Name { result.has(name) == leads_to(parts, name, name) }

  ranks = rank_all(parts)
  var settled = Set<Name>(), looped = Set<Name>()
  names = parts.keys().sorted_by(name => ranks[name])
  for at, name in names {
    invariant every done in names[..at] { settled.has(done) }
    invariant every a: Name { looped.has(a) == (settled.has(a) and leads_to(parts, a, a)) }
    invariant every a: Name {
      every b: Name {
        if settled.has(a) and share_a_loop(parts, a, b) { settled.has(b) }
      }
    }

    if settled.has(name) { continue }
    found = loops_through(parts, name, settled)
    proof chains_join(parts)
    settled.add(name)
    settled.add_all(found)
    looped.add_all(found)
  }

  proof chains_start_at_parts(parts)
  parts.keys().filter(name => looped.has(name))
}

// Returns the fragments that share a loop with `start`: those below it that also lead back to it.
fn loops_through(parts: Parts, start: Name, skipped: Set<Name>) -> Set<Name> {
  proved require every name: Name {
    if share_a_loop(parts, start, name) { not skipped.has(name) }
  }

  claim every name: Name { result.has(name) == share_a_loop(parts, start, name) }

  below = search_down(parts, [copy start], skipped)
  found = search_up(parts, start, below)
  proof loop_is_below(parts, start, skipped, below)
  proof loop_is_above(parts, start, below, found)
  found
}

// Returns `starts` and what they lead to, without entering a fragment that's skipped.
fn search_down(parts: Parts, starts: [Name], skipped: Set<Name>) -> Set<Name> {
  claim every name in result {
    any start in starts { is_needed(parts, start, name) }
  }

  claim every start in starts { result.has(start) }
  claim has_all_included(parts, result, skipped)

  found = graph.reachable(starts, outer => {
    part = parts.get(outer) else return []
    part.source.includes.filter(inner => not skipped.has(inner))
  })

  proof all_are_below(parts, starts, found.keys())
  found
}

// Returns the fragments of `within` that lead to `start` without leaving it.
fn search_up(parts: Parts, start: Name, within: Set<Name>) -> Set<Name> {
  proved require within.has(start)
  claim every name in result { within.has(name) and leads_to(parts, name, start) }
  claim has_all_includers(parts, result, start, within)

  includers = includers_within(parts, within)
  found = graph.reachable(includers.get(start) else [], inner => includers.get(inner) else [])
  proof all_are_above(parts, start, found.keys())
  found
}

spec fn lists(includers: Map<Name, List<Name>>, outer: Name, inner: Name) -> Bool {
  includers.get(inner) is some(outers) and outers.has(outer)
}

fn includers_within(parts: Parts, within: Set<Name>) -> Map<Name, List<Name>> {
  claim every a: Name {
    every b: Name {
      lists(result, a, b) == (within.has(a) and within.has(b) and includes(parts, a, b))
    }
  }

  var includers = Map<Name, List<Name>>()
  outers = within.keys()
  for done, outer in outers {
    invariant every a: Name {
      every b: Name {
        lists(includers, a, b)
          == (outers[..done].has(a) and within.has(b) and includes(parts, a, b))
      }
    }

    part = parts.get(outer) else continue
    spec before = includers
    for at, inner in part.source.includes {
      invariant every a: Name {
        every b: Name {
          lists(includers, a, b)
            == (lists(before, a, b)
              or a == outer and within.has(b) and part.source.includes[..at].has(b))
        }
      }

      if within.has(inner) { includers.get_or_insert(inner, []).push(outer) }
    }
  }

  includers
}

// Fragments that lead to each other share a rank, which is above that of any other that they lead
// to.
fn rank_all(parts: Parts) -> Map<Name, Int> {
  var nodes = Map<Name, Int>()
  for name, _ in parts { nodes[name] = nodes.size }

  var inclusions = graph.Graph.new()
  for _, part in parts {
    inclusions.add_all(part.source.includes.filter_map(name => nodes.get(name)))
    inclusions.end_node()
  }

  components = inclusions.strongly_connected_components()
  Map.of_pairs(nodes.map((name, node) => (copy name, Int(components.labels[node]))))
}
