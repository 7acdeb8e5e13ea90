// How the requirements are nested. Nothing here recurses, since the caller chooses the depth and
// its thread may have little stack.

import ./dossier { Dossier }
import ./terms { has_distinct_requirements, is_child }

// Each requirement's parent and children, all as positions in the dossier's list.
pub type Hierarchy { pub readonly parents: List<Size?>, pub readonly children: List<List<Size>> }
  claim @children.size == @parents.size
  claim every child, link in @parents {
    if link is some(parent) { parent < @parents.size and @children[parent].has(child) }
  }
  claim every parent, children in @children {
    every child in children { child < @parents.size and @parents[child] == parent }
  }

pub spec fn Hierarchy.is_of(self, dossier: Dossier) -> Bool {
  @parents.size == dossier.requirements.size and every child in 0..@parents.size {
    every parent in 0..@parents.size {
      (@parents[child] == parent) == is_child(dossier, child, parent)
    }
  }
}

// Every parent has to be declared.
pub fn Hierarchy.of(dossier: Dossier) -> Hierarchy {
  proved require has_distinct_requirements(dossier)
  claim result.is_of(dossier)

  var positions = Map<Text, Size>()
  for position, requirement in dossier.requirements {
    invariant every id, at in positions { at < position and dossier.requirements[at].id == id }

    positions[requirement.id] = position
  }

  parents = dossier.requirements.map(requirement => requirement.parent.map(id => positions[id]))
  Hierarchy { children: children_of(parents), parents }
}

fn children_of(parents: [Size?]) -> List<List<Size>> {
  claim result.size == parents.size
  claim every child, link in parents {
    if link is some(parent) { parent < parents.size and result[parent].has(child) }
  }

  claim every parent, children in result {
    every child in children { child < parents.size and parents[child] == parent }
  }

  var children = List.filled(parents.size, List<Size>())
  for child, link in parents {
    if link is some(parent) { children[parent].push(child) }
  }

  children
}

// Takes a value for each requirement, and returns the highest-ranked at or below each one.
pub fn Hierarchy.carry_up<T: Copy + Equal + Owned>(
  self,
  own: [T],
  rank: pure fn(T) -> Int,
) -> List<T> {
  require own.size == @parents.size
  claim result.size == own.size
  claim every i in 0..own.size { rank(result[i]) >= rank(own[i]) }
  claim every child, link in @parents {
    if link is some(parent) { rank(result[parent]) >= rank(result[child]) }
  }

  claim every value in result { own.has(value) }

  var highest = copy own

  // Starting from the highest values means that no requirement is raised twice.
  starts = List.filled_by(own.size, i => i).sorted_by(i => rank(own[i])).reversed()
  for done, start in starts {
    // No requirement that has had its turn outranks its parent.
    invariant every i in starts[..done] {
      if @parents[i] is some(above) { rank(highest[above]) >= rank(highest[i]) }
    }

    var at = start
    while @parents[at] is some(parent) and rank(highest[parent]) < rank(highest[at]) {
      invariant every i in starts[..done + 1] {
        if i != at and @parents[i] is some(above) { rank(highest[above]) >= rank(highest[i]) }
      }

      highest[parent] = highest[at]
      at = parent
    }
  }

  highest
}
