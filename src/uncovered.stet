// Finds the changes that no requirement covers. It searches from what's checked to what that uses,
// the opposite way from a change, so that one search does for all of them.

part proofs/uncovered

import ./changes { LastChanges }
import ./criteria { are_named_tests }
import ./dossier { Change, Dependency, Dossier }
import ./keyed { values_by }
import ./report { UncoveredChange }
import ./terms { reaches_any }

// Returns the latest change to each component whose changes are uncovered, in the dossier's order.
// `named` is the tests that any criterion names.
pub fn uncovered_changes(
  dossier: Dossier,
  named: Set<Text>,
  changes: LastChanges,
) -> List<UncoveredChange> {
  proved require changes.is_for(dossier), terms.has_sound_changes(dossier)
  proved require are_named_tests(named, dossier.requirements)
  claim terms.lists_uncovered_changes(dossier, result)

  checked = checked_components(dossier, named)
  covered = with_all_they_use(checked, dossier.dependencies)
  proof search_finds_the_covered_changes(dossier, checked, covered)
  uncovered = Set.of(
    dossier.components.filter(name => not covered.has(name) and changes.made_to(name) is not none)
  )

  entries = with_latest_changes(uncovered, changes)
  proof entries_list_the_uncovered_changes(dossier, changes, uncovered, entries)
  entries
}

fn with_latest_changes(components: Set<Text>, changes: LastChanges) -> List<UncoveredChange> {
  proved require every name in components { changes.made_to(name) is not none }
  claim are_entries_for(result, components, changes)

  components.map(component => {
    last = changes.made_to(component) else panic("each of these has changed")
    UncoveredChange { component, change: last.id }
  })
}

// Returns the components that a requirement lists, or that a test in a criterion covers.
fn checked_components(dossier: Dossier, named: Set<Text>) -> List<Text> {
  proved require are_named_tests(named, dossier.requirements)
  claim every name: Text { result.has(name) == is_checked(dossier, name) }

  dossier.requirements.flat_map(requirement => requirement.components)
    + dossier.tests.filter(test => named.has(test.id)).flat_map(test => test.components)
}

// Returns these components and all that they use, directly or through others. It doesn't recurse,
// and follows each dependency at most once.
fn with_all_they_use(components: [Text], dependencies: [Dependency]) -> Set<Text> {
  claim every name: Text {
    result.has(name) == reaches_any(dependencies, name, components)
  }

  used_by = values_by(dependencies, dependency => dependency.user, dependency => dependency.used)
  var found = Set.of(components), pending = found.keys()
  proof terms.each_reaches_itself(dependencies, components)
  while pending.pop() is some(user) {
    decreases (unfound(dependencies, found), pending.size)
    invariant every name in components { found.has(name) }
    invariant every name in pending { found.has(name) }
    invariant every name in found { reaches_any(dependencies, name, components) }
    invariant every dependency in dependencies {
      if found.has(dependency.user) { pending.has(dependency.user) or found.has(dependency.used) }
    }

    used = used_by.get(user) else continue
    spec before = found
    proof terms.reaches_through(dependencies, user, components)
    added = add_new(edit found, used)
    prove if added.first() is some(name) {
      any dependency in dependencies {
        dependency.used == name and found.has(name) and not before.has(name)
      }
    }

    pending.append(added)
  }

  proof terms.closed_set_has_all_that_reach(dependencies, found, components)
  found
}

// Adds these components, and returns those that are new.
fn add_new(edit found: Set<Text>, components: [Text]) -> List<Text> {
  claim every name: Text {
    found.has(name) == ((old found).has(name) or result.has(name))
  }

  claim every name in components { found.has(name) }
  claim every name in result { components.has(name) and not (old found).has(name) }

  var added = List<Text>()
  for name in components {
    if found.add(name) { added.push(name) }
  }

  added
}

spec fn unfound(dependencies: [Dependency], found: Set<Text>) -> Int {
  dependencies.count(dependency => not found.has(dependency.used))
}
