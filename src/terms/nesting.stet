// Which requirements are below which. Each is named by its position in the dossier's list.

part of terms

pub spec fn is_child(requirements: [Requirement], child: Int, parent: Int) -> Bool {
  0 <= child < requirements.size
    and 0 <= parent < requirements.size
    and requirements[child].parent == requirements[parent].id
}

// Whether `lower` is `upper` itself, or is any number of levels below it.
pub spec fn is_within(requirements: [Requirement], lower: Int, upper: Int) -> Bool {
  opaque
  any depth: Depth { is_levels_below(requirements, lower, upper, depth.levels) }
}

// Whether going up from the requirement leads to one that has no parent, and not round in a cycle.
pub spec fn is_rooted(requirements: [Requirement], at: Int) -> Bool {
  any top, requirement in requirements {
    requirement.parent is none and is_within(requirements, at, top)
  }
}

// This wraps its number to free it from Int's 64 bits, as `Steps` does.
spec data Depth { levels: Int }

spec fn is_levels_below(requirements: [Requirement], lower: Int, upper: Int, levels: Int) -> Bool {
  if levels <= 0 { return lower == upper }
  any child in 0..requirements.size {
    is_child(requirements, child, upper) and is_levels_below(requirements, lower, child, levels - 1)
  }
}
