// Lemmas about `is_within`, so that no other proof has to count levels.

part of terms

pub proof fn within_itself(requirements: [Requirement], at: Int) {
  claim is_within(requirements, at, at)
}

pub proof fn within_parent(requirements: [Requirement], lower: Int, child: Int, parent: Int) {
  claim if is_within(requirements, lower, child) and is_child(requirements, child, parent) {
    is_within(requirements, lower, parent)
  }

  prove every depth: Depth {
    if is_levels_below(requirements, lower, child, depth.levels)
        and is_child(requirements, child, parent) {
      is_within(requirements, lower, parent)
    }
  } by {
    within_by_depth(requirements, lower, parent, Depth { levels: max(depth.levels, 0) + 1 })
  }
}

// What's within a requirement is itself, and whatever is within its children.
pub proof fn within_by_children(requirements: [Requirement]) {
  claim every upper in 0..requirements.size {
    every lower in 0..requirements.size {
      is_within(requirements, lower, upper)
        == (lower == upper or any child in 0..requirements.size {
          is_child(requirements, child, upper) and is_within(requirements, lower, child)
        })
    }
  } by {
    prove every child in 0..requirements.size {
      if is_child(requirements, child, upper) and is_within(requirements, lower, child) {
        is_within(requirements, lower, upper)
      }
    } by {
      within_parent(requirements, lower, child, upper)
    }
  }
}

// What's within `middle` is within each requirement above it.
pub proof fn within_an_ancestor(requirements: [Requirement], middle: Int, upper: Int) {
  require 0 <= middle < requirements.size, 0 <= upper < requirements.size
  claim every lower in 0..requirements.size {
    if is_within(requirements, lower, middle) and is_within(requirements, middle, upper) {
      is_within(requirements, lower, upper)
    }
  } by {
    // A requirement ranks 1 if `lower` is within it, so that `ranks_rise` carries that upward.
    ranks = range_list(0, requirements.size)
      .map(at => if is_within(requirements, lower, at) { 1 } else { 0 })
    within_by_children(requirements)
    ranks_rise(requirements, ranks, middle, upper)
  }
}

pub proof fn rooted_by_parent(requirements: [Requirement], child: Int, parent: Int) {
  require is_child(requirements, child, parent)
  claim if is_rooted(requirements, parent) { is_rooted(requirements, child) }

  within_itself(requirements, child)
  within_parent(requirements, child, child, parent)
  prove every top in 0..requirements.size {
    if is_within(requirements, parent, top) { is_within(requirements, child, top) }
  } by {
    within_an_ancestor(requirements, parent, top)
  }
}

// There's no way up out of a group in which each member's parent is a member too.
pub proof fn trapped(requirements: [Requirement], group: [Size], at: Int) {
  require 0 <= at < requirements.size, any member in group { member == at }
  require every member in group {
    member < requirements.size
      and requirements[member].parent is not none
      and every parent in 0..requirements.size {
        if is_child(requirements, member, parent) {
          any other in group { other == parent }
        }
      }
  }

  claim not is_rooted(requirements, at)

  // A member ranks 1 and any other 0, so that `ranks_rise` shows that all above `at` are members.
  ranks = range_list(0, requirements.size)
    .map(i => if any member in group { member == i } { 1 } else { 0 })
  prove every top in 0..requirements.size {
    if is_within(requirements, at, top) { requirements[top].parent is not none }
  } by {
    ranks_rise(requirements, ranks, at, top)
  }
}

// If no child outranks its parent, no requirement outranks one above it. This is the one induction
// on levels. Other proofs reuse it for a yes or a no by ranking those as 1 and 0.
pub proof fn ranks_rise(requirements: [Requirement], ranks: [Int], lower: Int, upper: Int) {
  require ranks.size == requirements.size, 0 <= lower < ranks.size, 0 <= upper < ranks.size
  require no_child_outranks(requirements, ranks)
  claim if is_within(requirements, lower, upper) { ranks[lower] <= ranks[upper] }

  prove every depth: Depth {
    if is_levels_below(requirements, lower, upper, depth.levels) { ranks[lower] <= ranks[upper] }
  } by {
    ranks_rise_by_levels(requirements, ranks, lower, upper, depth.levels)
  }
}

pub spec fn no_child_outranks(requirements: [Requirement], ranks: [Int]) -> Bool {
  every child in 0..ranks.size {
    every parent in 0..ranks.size {
      if is_child(requirements, child, parent) { ranks[child] <= ranks[parent] }
    }
  }
}

proof fn ranks_rise_by_levels(
  requirements: [Requirement],
  ranks: [Int],
  lower: Int,
  upper: Int,
  levels: Int,
) {
  require ranks.size == requirements.size, 0 <= lower < ranks.size, 0 <= upper < ranks.size
  require no_child_outranks(requirements, ranks)
  claim if is_levels_below(requirements, lower, upper, levels) { ranks[lower] <= ranks[upper] }

  if levels > 0 {
    prove every child in 0..ranks.size {
      if is_levels_below(requirements, lower, child, levels - 1) { ranks[lower] <= ranks[child] }
    } by {
      ranks_rise_by_levels(requirements, ranks, lower, child, levels - 1)
    }
  }
}

proof fn within_by_depth(requirements: [Requirement], lower: Int, upper: Int, depth: Depth) {
  claim if is_levels_below(requirements, lower, upper, depth.levels) {
    is_within(requirements, lower, upper)
  }
}
