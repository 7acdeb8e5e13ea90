// Which components a change reaches.

part of terms

pub spec fn uses_directly(dependencies: [Dependency], user: Str, used: Str) -> Bool {
  any dependency in dependencies { dependency.user == user and dependency.used == used }
}

// Whether `component` is `changed` itself, or uses it directly or through any number of others.
pub spec fn reaches(dependencies: [Dependency], changed: Str, component: Str) -> Bool {
  opaque
  any steps: Steps { reaches_in(dependencies, changed, component, steps.count) }
}

pub spec data Steps { count: Int }

// The same, by a chain of exactly this many dependencies.
pub spec fn reaches_in(
  dependencies: [Dependency],
  changed: Str,
  component: Str,
  steps: Int,
) -> Bool {
  decreases steps

  if steps <= 0 { return steps == 0 and component == changed }
  any dependency in dependencies {
    dependency.user == component and reaches_in(dependencies, changed, dependency.used, steps - 1)
  }
}

pub spec fn reaches_any(dependencies: [Dependency], changed: Str, components: [Text]) -> Bool {
  any component in components { reaches(dependencies, changed, component) }
}

// Whether the change reaches the component, and no other that does is later, or as late and nearer.
pub spec fn is_last_to_reach(dossier: Dossier, last: Change, component: Str) -> Bool {
  opaque
  any steps: Steps { is_last_to_reach_in(dossier, last, component, steps.count) }
}

// The same, where its shortest chain has this many steps.
pub spec fn is_last_to_reach_in(
  dossier: Dossier,
  last: Change,
  component: Str,
  steps: Int,
) -> Bool {
  reaches_in(dossier.dependencies, last.component, component, steps)
    and every change in dossier.changes {
      every other: Steps {
        if reaches_in(dossier.dependencies, change.component, component, other.count) {
          change.made_at < last.made_at or (change.made_at == last.made_at and steps <= other.count)
        }
      }
    }
}
