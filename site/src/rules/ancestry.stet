// Finds someone's ancestors, nearest first. Every relation is worked out from these.
import ./family { Family }
import ./person { PersonId }

// Whether going from child to parent this many times can lead from `id` to `ancestor`.
pub spec fn is_above(family: Family, ancestor: PersonId, id: PersonId, generations: Int) -> Bool {
  claim if result { generations >= 0 }

  if generations <= 0 { return generations == 0 and ancestor == id }
  any child: PersonId {
    family.is_parent(ancestor, child) and is_above(family, child, id, generations - 1)
  }
}

// Maps a person and each of their ancestors to the number of generations between the two.
pub fn ancestry_of(family: Family, id: PersonId) -> Map<PersonId, Int> {
  claim every ancestor, generations in result { is_above(family, ancestor, id, generations) }

  // No ancestor is missed, and one who can be reached in two ways is reached by the shorter.
  claim every ancestor: PersonId {
    every generations: Int {
      if is_above(family, ancestor, id, generations) { is_within(result, ancestor, generations) }
    }
  }

  var found = Map<PersonId, Int>(), waiting = Deque<(PersonId, Int)>()
  waiting.push_back((id, 0))

  // The proof keeps everyone who has ever waited, and counts those whose turn has come.
  spec var queued: [(PersonId, Int)] = [(id, 0)]
  spec var served = 0
  while waiting.pop_front() is some((next, generations)) {
    invariant 0 <= served and queued.size == served + waiting.size and queued[0] == (id, 0)
    invariant every at in 0..waiting.size { waiting[at] == queued[served + at] }
    invariant every (ancestor, height) in queued { is_above(family, ancestor, id, height) }
    invariant is_in_order(found, queued, served)
    invariant every at in 0..served { is_within(found, queued[at].0, queued[at].1) }

    // The parents of everyone who's been found have been queued, so nobody is missed.
    invariant every child, height in found {
      every parent: PersonId {
        if family.is_parent(parent, child) { queued.has((parent, height + 1)) }
      }
    }

    prove queued[served] == (next, generations)
    spec served += 1
    prove every at in 0..waiting.size { waiting[at] == queued[served + at] }
    if found.has(next) { continue }
    found[next] = generations
    spec before = queued
    parents = family.parents_of(next)
    for done, parent in parents {
      invariant queued.size == served + waiting.size and queued.size == before.size + done
      invariant every at in 0..before.size { queued[at] == before[at] }
      invariant every at in before.size..queued.size {
        queued[at] == (parents[at - before.size], generations + 1)
      }

      waiting.push_back((parent, generations + 1))
      spec queued += [(parent, generations + 1)]
    }

    prove every entry in before { queued.has(entry) }
  }

  prove every ancestor: PersonId {
    every generations: Int {
      if is_above(family, ancestor, id, generations) { is_within(found, ancestor, generations) }
    }
  } by {
    misses_no_ancestor(family, found, id, ancestor, generations)
  }

  found
}

spec fn is_within(found: Map<PersonId, Int>, id: PersonId, generations: Int) -> Bool {
  found.get(id) is some(height) and height <= generations
}

// Those who still wait are in order, within one generation, and no nearer than any who were found.
spec fn is_in_order(found: Map<PersonId, Int>, queued: [(PersonId, Int)], served: Int) -> Bool {
  every later in served..queued.size {
    (every _, height in found { height <= queued[later].1 })
      and every earlier in served..later { 0 <= queued[later].1 - queued[earlier].1 <= 1 }
  }
}

proof fn misses_no_ancestor(
  family: Family,
  found: Map<PersonId, Int>,
  id: PersonId,
  ancestor: PersonId,
  generations: Int,
) {
  require is_within(found, id, 0)
  require every child, height in found {
    every parent: PersonId {
      if family.is_parent(parent, child) { is_within(found, parent, height + 1) }
    }
  }

  claim if is_above(family, ancestor, id, generations) { is_within(found, ancestor, generations) }

  if generations > 0 {
    prove every child: PersonId {
      if is_above(family, child, id, generations - 1) { is_within(found, child, generations - 1) }
    } by {
      misses_no_ancestor(family, found, id, child, generations - 1)
    }
  }
}
