// How the requirements are nested. Nothing here recurses, since the caller chooses the depth and
// its thread may have little stack.

import ./dossier { Dossier }
import ./terms { has_distinct_requirements, is_child }

// Each requirement's parent and children, all as positions in the dossier's list.
pub type Hierarchy { pub readonly parents: List<Size?>, pub readonly children: List<List<Size>> }
  claim @children.size == @parents.size
  claim every child, link in @parents {
    if link is some(parent) { parent < @parents.size and @children[parent].has(child) }
  }
  claim every parent, children in @children {
    every child in children { child < @parents.size and @parents[child] == parent }
  }

pub spec fn Hierarchy.is_of(self, dossier: Dossier) -> Bool {
  @parents.size == dossier.requirements.size and every child in 0..@parents.size {
    every parent in 0..@parents.size {
      (@parents[child] == parent) == is_child(dossier, child, parent)
    }
  }
}

// Every parent has to be declared.
pub fn Hierarchy.of(dossier: Dossier) -> Hierarchy {
  proved require has_distinct_requirements(dossier)
  claim result.is_of(dossier)

  var positions = Map<Text, Size>()
  for position, requirement in dossier.requirements {
    invariant every id, at in positions { at < position and dossier.requirements[at].id == id }

    positions[requirement.id] = position
  }

  parents = dossier.requirements.map(requirement => requirement.parent.map(id => positions[id]))
  Hierarchy { children: children_of(parents), parents }
}

fn children_of(parents: [Size?]) -> List<List<Size>> {
  claim result.size == parents.size
  claim every child, link in parents {
    if link is some(parent) { parent < parents.size and result[parent].has(child) }
  }

  claim every parent, children in result {
    every child in children { child < parents.size and parents[child] == parent }
  }

  var children = List.filled(parents.size, List<Size>())
  for child, link in parents {
    if link is some(parent) { children[parent].push(child) }
  }

  children
}

// Takes a value for each requirement, and returns the highest that's at or below each one.
pub fn Hierarchy.carry_up<T: Ordered + Plain>(self, own: [T]) -> List<T> {
  require own.size == @parents.size
  claim result.size == own.size
  claim every i in 0..own.size { result[i] >= own[i] }
  claim every child, link in @parents {
    if link is some(parent) { result[parent] >= result[child] }
  }

  claim every value in result { own.has(value) }

  var highest = copy own

  // Starting from the highest values means that no requirement is raised twice.
  starts = List.filled_by(own.size, i => i).sorted_by(i => own[i]).reversed()
  prove every i in 0..own.size { starts.has(i) }
  for done, start in starts {
    invariant every i in starts[..done] { @is_carried(highest, i) }

    var at = start
    while @parents[at] is some(parent) and highest[parent] < highest[at] {
      invariant every i in starts[..done + 1] { i == at or @is_carried(highest, i) }

      highest[parent] = highest[at]
      at = parent
    }
  }

  highest
}

spec fn Hierarchy.is_carried<T: Ordered + Exact>(self, values: [T], child: Int) -> Bool {
  if @parents.get(child) is some(some(parent)) and values.size == @parents.size {
    values[parent] >= values[child]
  } else {
    true
  }
}
