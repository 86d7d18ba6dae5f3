// Facts about chains of inclusions, for proofs.
part of chains

proof fn has_chain(parts: Parts, chain: Chain, outer: Name, inner: Name) {
  require links(parts, chain.names, outer, inner)
  claim leads_to(parts, outer, inner)
}

// An inclusion is a chain, and so are two chains end to end.
pub proof fn chains_join(parts: Parts) {
  claim every a: Name {
    every b: Name {
      if includes(parts, a, b) { leads_to(parts, a, b) }
    }
  } by {
    has_chain(parts, Chain { names: [a, b] }, a, b)
  }

  claim every a: Name {
    every b: Name {
      every c: Name {
        if leads_to(parts, a, b) and leads_to(parts, b, c) { leads_to(parts, a, c) }
      }
    }
  } by {
    join(parts, a, b, c)
  }
}

proof fn join(parts: Parts, a: Name, b: Name, c: Name) {
  require leads_to(parts, a, b), leads_to(parts, b, c)
  claim leads_to(parts, a, c)

  prove every first: Chain {
    every second: Chain {
      if links(parts, first.names, a, b) and links(parts, second.names, b, c) {
        leads_to(parts, a, c)
      }
    }
  } by {
    has_chain(parts, Chain { names: first.names + second.names[1..] }, a, c)
  }
}

proof fn chains_start_at_parts(parts: Parts) {
  claim every a: Name {
    if leads_to(parts, a, a) { parts.has(a) }
  }
}

// Whether this inclusion is a link in some chain from `a` to `b`.
pub spec fn is_link(parts: Parts, a: Name, b: Name, outer: Name, inner: Name) -> Bool {
  includes(parts, outer, inner)
    and (outer == a or leads_to(parts, a, outer))
    and (inner == b or leads_to(parts, inner, b))
}

// A chain that ends in a group of fragments, and starts outside it, has a link that enters it.
pub proof fn enters(parts: Parts, a: Name, b: Name, is_inside: fn(Name) -> Bool) {
  claim if leads_to(parts, a, b) and not is_inside(a) and is_inside(b) {
    any outer: Name {
      any inner: Name {
        is_link(parts, a, b, outer, inner) and not is_inside(outer) and is_inside(inner)
      }
    }
  }

  prove every chain: Chain {
    if links(parts, chain.names, a, b) and not is_inside(a) and is_inside(b) {
      any outer: Name {
        any inner: Name {
          is_link(parts, a, b, outer, inner) and not is_inside(outer) and is_inside(inner)
        }
      }
    }
  } by {
    if chain.names.find_where(is_inside) is some(at) { link_at(parts, chain, a, b, at) }
  }
}

proof fn link_at(parts: Parts, chain: Chain, a: Name, b: Name, at: Int) {
  require links(parts, chain.names, a, b), 1 <= at < chain.names.size
  claim is_link(parts, a, b, chain.names[at - 1], chain.names[at])

  if at > 1 {
    has_chain(parts, Chain { names: chain.names[..at] }, a, chain.names[at - 1])
  }

  if at < chain.names.size - 1 {
    has_chain(parts, Chain { names: chain.names[at..] }, chain.names[at], b)
  }
}

proof fn first_link(parts: Parts, a: Name, b: Name) {
  claim if leads_to(parts, a, b) {
    any inner: Name { is_link(parts, a, b, a, inner) }
  }

  prove every chain: Chain {
    if links(parts, chain.names, a, b) {
      any inner: Name { is_link(parts, a, b, a, inner) }
    }
  } by {
    link_at(parts, chain, a, b, 1)
  }
}

// ## What a manual needs

// Leaving out the parts that aren't needed breaks no chain from the root.
pub proof fn needs_are_kept(given: Parts, kept: Parts, root: Name) {
  require every name: Name {
    if is_needed(given, root, name) { kept.get(name) == given.get(name) }
  }

  claim every name: Name {
    if is_needed(given, root, name) { is_needed(kept, root, name) }
  } by {
    chains_join(kept)
    enters(given, root, name, other => not is_needed(kept, root, other))
  }
}

pub proof fn needs_are_included(parts: Parts, root: Name) {
  require every name, _ in parts { is_needed(parts, root, name) }
  claim every name: Name {
    leads_to(parts, root, name) == any _, part in parts { part.source.includes.has(name) }
  }

  chains_join(parts)
}

// ## What a search finds

spec fn has_all_included(parts: Parts, found: Set<Name>, skipped: Set<Name>) -> Bool {
  every outer in found {
    every inner: Name {
      if includes(parts, outer, inner) and not skipped.has(inner) { found.has(inner) }
    }
  }
}

spec fn has_all_includers(parts: Parts, found: Set<Name>, start: Name, within: Set<Name>) -> Bool {
  every outer in within {
    every inner: Name {
      if includes(parts, outer, inner) and (inner == start or found.has(inner)) { found.has(outer) }
    }
  }
}

proof fn has_all_below(parts: Parts, found: Set<Name>) {
  require has_all_included(parts, found, Set())
  claim every top: Name {
    every name: Name {
      if found.has(top) and leads_to(parts, top, name) { found.has(name) }
    }
  } by {
    enters(parts, top, name, other => not found.has(other))
  }
}

proof fn all_are_below(parts: Parts, starts: [Name], found: [Name]) {
  require every at, name in found {
    starts.has(name) or any earlier in 0..at { includes(parts, found[earlier], name) }
  }

  claim every name in found {
    any start in starts { is_needed(parts, start, name) }
  }

  chains_join(parts)
  if found.size > 0 { all_are_below(parts, starts, found[..found.size - 1]) }
}

proof fn all_are_above(parts: Parts, start: Name, found: [Name]) {
  require every at, name in found {
    includes(parts, name, start) or any earlier in 0..at { includes(parts, name, found[earlier]) }
  }

  claim every name in found { leads_to(parts, name, start) }

  chains_join(parts)
  if found.size > 0 { all_are_above(parts, start, found[..found.size - 1]) }
}

proof fn loop_is_below(parts: Parts, start: Name, skipped: Set<Name>, below: Set<Name>) {
  require every name: Name {
    if share_a_loop(parts, start, name) { not skipped.has(name) }
  }

  require below.has(start), has_all_included(parts, below, skipped)
  claim every name: Name {
    if share_a_loop(parts, start, name) { below.has(name) }
  } by {
    chains_join(parts)
    enters(parts, start, name, other => not below.has(other))
  }
}

proof fn loop_is_above(parts: Parts, start: Name, below: Set<Name>, above: Set<Name>) {
  require every name: Name {
    if share_a_loop(parts, start, name) { below.has(name) }
  }

  require has_all_includers(parts, above, start, below)
  claim every name: Name {
    if share_a_loop(parts, start, name) { above.has(name) }
  }

  chains_join(parts)
  prove every name: Name {
    if share_a_loop(parts, start, name) and name != start { above.has(name) }
  } by {
    enters(parts, name, start, other => above.has(other) or other == start)
  }

  first_link(parts, start, start)
}
