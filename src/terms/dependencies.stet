// Which components a change reaches.

part of terms

pub spec fn uses_directly(dependencies: [Dependency], user: Str, used: Str) -> Bool {
  any dependency in dependencies { dependency.user == user and dependency.used == used }
}

// Whether the chain goes from `changed` to `component`, and each member uses the one before it.
pub spec fn is_chain(
  dependencies: [Dependency],
  chain: [Text],
  changed: Str,
  component: Str,
) -> Bool {
  not chain.is_empty()
    and chain[0] == changed
    and chain[chain.size - 1] == component
    and every i in 1..chain.size { uses_directly(dependencies, chain[i], chain[i - 1]) }
}

// Whether `component` is `changed` itself, or uses it directly or through any number of others.
pub spec fn reaches(dependencies: [Dependency], changed: Str, component: Str) -> Bool {
  opaque
  any steps: Steps { reaches_in(dependencies, changed, component, steps.count) }
}

// `any count: Int` only covers 64 bits, so it can't say "some number of steps", and a proof
// couldn't always add one more. An Int in a `spec data` has no limit.
pub spec data Steps { count: Int }

// The same, by a chain of exactly this many dependencies.
pub spec fn reaches_in(
  dependencies: [Dependency],
  changed: Str,
  component: Str,
  steps: Int,
) -> Bool {
  decreases steps

  if steps <= 0 { return steps == 0 and component == changed }
  any dependency in dependencies {
    dependency.user == component and reaches_in(dependencies, changed, dependency.used, steps - 1)
  }
}

pub spec fn reaches_any(dependencies: [Dependency], changed: Str, components: [Text]) -> Bool {
  any component in components { reaches(dependencies, changed, component) }
}

// Whether the change reaches the component, and no other that does is later, or as late and nearer.
pub spec fn is_last_to_reach(dossier: Dossier, last: Change, component: Str) -> Bool {
  opaque
  any steps: Steps { is_last_to_reach_in(dossier, last, component, steps.count) }
}

// The same, where its shortest chain has this many steps.
pub spec fn is_last_to_reach_in(
  dossier: Dossier,
  last: Change,
  component: Str,
  steps: Int,
) -> Bool {
  reaches_in(dossier.dependencies, last.component, component, steps)
    and every change in dossier.changes {
      every other: Steps {
        if reaches_in(dossier.dependencies, change.component, component, other.count) {
          change.made_at < last.made_at or (change.made_at == last.made_at and steps <= other.count)
        }
      }
    }
}

// Whether a change reaches the component that's later than any that was made to it.
pub spec fn has_indirect_change(dossier: Dossier, component: Str) -> Bool {
  any last in dossier.changes {
    reaches(dossier.dependencies, last.component, component) and every direct in dossier.changes {
      if direct.component == component { direct.made_at < last.made_at }
    }
  }
}

// Whether there's one entry for each such component, and no other.
pub spec fn lists_indirect_changes(dossier: Dossier, entries: [IndirectChange]) -> Bool {
  entries.all_distinct(entry => entry.component)
    and (every entry in entries { has_indirect_change(dossier, entry.component) })
    and every component in dossier.components {
      if has_indirect_change(dossier, component) {
        any entry in entries { entry.component == component }
      }
    }
}

// Whether the entry has its component's last change, and the next step of a shortest chain to it.
pub spec fn names_last_change(dossier: Dossier, entry: IndirectChange) -> Bool {
  any last in dossier.changes {
    last.id == entry.change and last.component == entry.changed and any steps: Steps {
      is_last_to_reach_in(dossier, last, entry.component, steps.count)
        and uses_directly(dossier.dependencies, entry.component, entry.next_step)
        and reaches_in(dossier.dependencies, entry.changed, entry.next_step, steps.count - 1)
    }
  }
}

// Whether the next steps from this entry follow declared dependencies, pass only entries for the
// same change, and end where it was made.
pub spec fn leads_to_its_change(
  dossier: Dossier,
  entries: [IndirectChange],
  entry: IndirectChange,
) -> Bool {
  any steps: Steps { leads_to_its_change_in(dossier, entries, entry, steps.count) }
}

pub spec fn leads_to_its_change_in(
  dossier: Dossier,
  entries: [IndirectChange],
  entry: IndirectChange,
  steps: Int,
) -> Bool {
  decreases steps

  if not uses_directly(dossier.dependencies, entry.component, entry.next_step) { return false }
  if steps <= 1 {
    return entry.next_step == entry.changed
      and (every other in entries { other.component != entry.changed })
      and any change in dossier.changes {
        change.id == entry.change and change.component == entry.changed
      }
  }

  any next in entries {
    next.component == entry.next_step
      and next.change == entry.change
      and next.changed == entry.changed
      and leads_to_its_change_in(dossier, entries, next, steps - 1)
  }
}
