// How the requirements are nested. Nothing here recurses, since the caller chooses the depth and
// its thread may have little stack.

import ./dossier { Dossier, Requirement }
import ./terms { has_distinct_requirements, is_child, is_rooted, is_within }

// Each requirement's parent and children, all as positions in the dossier's list.
pub type Hierarchy {
  pub readonly parents: List<Size?>,
  pub readonly children: List<List<Size>>,
  pub readonly requirements: ProofOnly<List<Requirement>>,
}
  claim @children.size == @parents.size and @parents.size == @requirements.size
  claim every child, link in @parents { (link is none) == (@requirements[child].parent is none) }
  claim every child in 0..@parents.size {
    every parent in 0..@parents.size {
      (@parents[child] == parent) == is_child(@requirements, child, parent)
    }
  }
  claim every child, link in @parents {
    if link is some(parent) { parent < @parents.size and @children[parent].has(child) }
  }
  claim every parent, children in @children {
    every child in children { child < @parents.size and @parents[child] == parent }
  }

pub fn Hierarchy.of(dossier: Dossier) -> Hierarchy {
  proved require has_distinct_requirements(dossier), terms.declares_parents(dossier)
  claim result.requirements == dossier.requirements

  var positions = Map<Text, Size>()
  for position, requirement in dossier.requirements {
    invariant every id, at in positions { at < position and dossier.requirements[at].id == id }
    invariant every done in dossier.requirements[..position] { positions.has(done.id) }

    positions[requirement.id] = position
  }

  parents = dossier.requirements.map(requirement => requirement.parent.map(id => positions[id]))
  Hierarchy {
    children: children_of(parents),
    parents,
    requirements: proof_only(dossier.requirements),
  }
}

fn children_of(parents: [Size?]) -> List<List<Size>> {
  proved require every link in parents {
    if link is some(parent) { parent < parents.size }
  }

  claim result.size == parents.size
  claim every child, link in parents {
    if link is some(parent) { parent < parents.size and result[parent].has(child) }
  }

  claim every parent, children in result {
    every child in children { child < parents.size and parents[child] == parent }
  }

  var children = List.filled(parents.size, List<Size>())
  for child, link in parents {
    if link is some(parent) { children[parent].push(child) }
  }

  children
}

// Returns the members of a cycle, if there is one. Each is a child of the next.
pub fn Hierarchy.find_cycle(self) -> List<Size>? {
  claim (result is none) == every at in 0..@parents.size { is_rooted(@requirements, at) }
  claim if result is some(cycle) { cycle.all(at => at < @parents.size) }
  claim if result is some(cycle) { cycle.first() is some(first) and @is_path(cycle, first) }

  var is_seen = List.filled(@parents.size, false)
  for start in 0..@parents.size {
    // Each earlier walk reached the top, so this one can stop where it joins one of them.
    invariant every i, seen in is_seen {
      if seen or i < start { is_rooted(@requirements, i) }
    }

    var path = List<Size>(), at = start
    while not is_seen[at] and @parents[at] is some(parent) {
      decreases is_seen.count(seen => not seen)
      invariant every i, seen in is_seen {
        if seen { is_rooted(@requirements, i) or path.has(i) }
      }

      invariant @is_path(path, at) and every member in path { is_seen[member] }
      invariant at == start or path.has(start)
      invariant every member in path {
        if is_rooted(@requirements, at) { is_rooted(@requirements, member) }
      }

      proof terms.rooted_by_parent(@requirements, at, parent)
      is_seen[at] = true
      path.push(at)
      at = parent
    }

    if path.find(at) is some(first) {
      proof terms.trapped(@requirements, path, at)
      return path[first..]
    }

    proof terms.within_itself(@requirements, at)
  }

  none
}

// Whether each is a child of the next, the last is a child of `end`, and none is repeated.
pub spec fn Hierarchy.is_path(self, path: [Size], end: Size) -> Bool {
  path.all_distinct(at => at) and every i, at in path {
    at < @parents.size and @parents[at] == (path.get(i + 1) else end)
  }
}

// Takes a value for each requirement, and returns the highest-ranked at or below each one.
pub fn Hierarchy.carry_up<T: Copy + Equal + Owned>(
  self,
  own: [T],
  rank: pure fn(T) -> Int,
) -> List<T> {
  require own.size == @parents.size
  claim result.size == own.size
  claim every i in 0..own.size { rank(result[i]) >= rank(own[i]) }
  claim every child, link in @parents {
    if link is some(parent) { rank(result[parent]) >= rank(result[child]) }
  }

  claim every upper, value in result {
    any lower in 0..own.size {
      is_within(@requirements, lower, upper) and own[lower] == value
    }
  }

  claim every upper, value in result {
    every lower in 0..own.size {
      if is_within(@requirements, lower, upper) { rank(own[lower]) <= rank(value) }
    }
  }

  var highest = copy own
  prove every i in 0..own.size { is_within(@requirements, i, i) }

  // The requirement that each value came from.
  spec var sources = range_list(0, own.size)

  // Starting from the highest values means that no requirement is raised twice. The ranks are
  // looked up first, since a key that indexes would make the proofs assume a fact about the sort.
  ranked = List.filled_by(own.size, i => (i, rank(own[i]))).sorted_by(((_, height)) => height)
  prove every i in 0..own.size { ranked.has((i, rank(own[i]))) }
  starts = ranked.map(((i, _)) => i).reversed()
  prove every i in 0..own.size { starts.has(i) }
  for done, start in starts {
    // No requirement that has had its turn outranks its parent.
    invariant every i in starts[..done] {
      if @parents[i] is some(above) { rank(highest[above]) >= rank(highest[i]) }
    }

    invariant sources.size == own.size and every i, source in sources {
      0 <= source < own.size and is_within(@requirements, source, i) and own[source] == highest[i]
    }

    var at = start
    spec carried = highest[start]
    while @parents[at] is some(parent) and rank(highest[parent]) < rank(highest[at]) {
      decreases highest.count(value => rank(value) < rank(carried))
      invariant highest[at] == carried
      invariant every i in starts[..done + 1] {
        if i != at and @parents[i] is some(above) { rank(highest[above]) >= rank(highest[i]) }
      }

      proof terms.within_parent(@requirements, sources[at], at, parent)
      spec sources = sources.with_item_at(parent, sources[at])
      highest[parent] = highest[at]
      at = parent
    }
  }

  prove every upper in 0..own.size {
    every lower in 0..own.size {
      if is_within(@requirements, lower, upper) { rank(highest[lower]) <= rank(highest[upper]) }
    }
  } by {
    terms.ranks_rise(@requirements, highest.map(value => rank(value)), lower, upper)
  }

  highest
}

// Takes a mark for each requirement, and returns whether each is at or below one that's marked.
pub fn Hierarchy.carry_down(self, marks: [Bool]) -> List<Bool> {
  require marks.size == @parents.size
  claim result.size == marks.size
  claim every at, reached in result { reached == @is_within_marked(at, marks) }

  var pending = List<Size>()
  for at, is_marked in marks {
    if is_marked { pending.push(at) }
  }

  var is_reached = List.filled(marks.size, false)
  while pending.pop() is some(at) {
    decreases (is_reached.count(reached => not reached), pending.size)
    invariant every i in pending { i < marks.size and @is_within_marked(i, marks) }
    invariant every i, reached in is_reached {
      if reached { @is_within_marked(i, marks) }
    }

    invariant every i, link in @parents {
      if marks[i] or (link is some(parent) and is_reached[parent]) {
        is_reached[i] or pending.has(i)
      }
    }

    if is_reached[at] { continue }
    prove every child in @children[at] {
      every top in 0..marks.size {
        if is_within(@requirements, at, top) { is_within(@requirements, child, top) }
      }
    } by {
      terms.within_itself(@requirements, child)
      terms.within_parent(@requirements, child, child, at)
      terms.within_an_ancestor(@requirements, at, top)
    }

    is_reached[at] = true
    pending.extend(@children[at])
  }

  // `ranks_rise` extends what's known of children to any depth, but it's stated for ranks. With
  // "reached" as the lower rank, it says that all that's below a reached requirement is reached.
  prove every upper in 0..marks.size {
    every lower in 0..marks.size {
      if is_within(@requirements, lower, upper) and is_reached[upper] { is_reached[lower] }
    }
  } by {
    terms.ranks_rise(
      @requirements,
      is_reached.map(reached => if reached { 0 } else { 1 }),
      lower,
      upper,
    )
  }

  is_reached
}

pub spec fn Hierarchy.is_within_marked(self, at: Int, marks: [Bool]) -> Bool {
  any upper, is_marked in marks { is_marked and is_within(@requirements, at, upper) }
}
