// Finds the changes that no requirement covers. It searches from what's checked to what that uses,
// the opposite way from a change, so that one search does for all of them.

import ./changes { LastChanges }
import ./criteria { named_tests }
import ./dossier { Dependency, Dossier }
import ./report { UncoveredChange }
import ./terms { reaches_any, uses_directly }

// Returns the latest change to each component whose changes are uncovered, in the dossier's order.
pub fn uncovered_changes(dossier: Dossier, changes: LastChanges) -> List<UncoveredChange> {
  proved require changes.is_for(dossier), terms.has_sound_changes(dossier)
  claim terms.lists_uncovered_changes(dossier, result)

  covered = with_all_they_use(checked_components(dossier), dossier.dependencies)
  prove every change in dossier.changes {
    covered.has(change.component) == not terms.is_uncovered(dossier, change)
  }

  uncovered = Set.of(
    dossier.components.filter(name => not covered.has(name) and changes.made_to(name) is not none)
  )
  uncovered.map(component => {
    last = changes.made_to(component) else panic("each of these has changed")
    UncoveredChange { component, change: last.id }
  })
}

// Returns the components that a requirement lists, or that a test in a criterion covers.
fn checked_components(dossier: Dossier) -> List<Text> {
  claim every name: Text {
    result.has(name) == any requirement in dossier.requirements {
      requirement.components.has(name) or any test in dossier.tests {
        terms.names_test(requirement, test.id) and test.components.has(name)
      }
    }
  }

  named = named_tests(dossier.requirements)
  dossier.requirements.flat_map(requirement => requirement.components)
    + dossier.tests.filter(test => named.has(test.id)).flat_map(test => test.components)
}

// Returns these components and all that they use, directly or through others. It doesn't recurse,
// and follows each dependency at most once.
fn with_all_they_use(components: [Text], dependencies: [Dependency]) -> Set<Text> {
  claim every name: Text {
    result.has(name) == reaches_any(dependencies, name, components)
  }

  by_user = dependencies.group_by(dependency => dependency.user)
  var found = Set.of(components), pending = found.keys()
  while pending.pop() is some(user) {
    direct = by_user.get(user) else continue
    for dependency in direct {
      if found.add(dependency.used) { pending.push(dependency.used) }
    }
  }

  found
}
