// Why searching from what's checked to what that uses finds just the components whose changes are
// covered.

part of uncovered

spec fn is_checked(dossier: Dossier, component: Str) -> Bool {
  any requirement in dossier.requirements {
    requirement.components.has(component) or any test in dossier.tests {
      terms.names_test(requirement, test.id) and test.components.has(component)
    }
  }
}

proof fn covered_changes_reach_a_checked_component(
  dossier: Dossier,
  checked: [Text],
  change: Change,
) {
  require every name: Text { checked.has(name) == is_checked(dossier, name) }
  claim reaches_any(dossier.dependencies, change.component, checked)
    == not terms.is_uncovered(dossier, change)

  prove every requirement in dossier.requirements {
    (every name in requirement.components { checked.has(name) }) and every test in dossier.tests {
      if terms.names_test(requirement, test.id) {
        every name in test.components { checked.has(name) }
      }
    }
  }
}

proof fn entry_names_an_uncovered_change(
  dossier: Dossier,
  changes: LastChanges,
  entry: UncoveredChange,
) {
  require changes.is_for(dossier)
  require changes.made_to(entry.component) is some(last) and last.id == entry.change
  require every change in dossier.changes {
    if change.component == entry.component { terms.is_uncovered(dossier, change) }
  }

  claim terms.names_uncovered_change(dossier, entry)
}
