// Makes small valid dossiers. There are few names and times, so overlaps and ties are common.

import random { Rng }
import /src/dossier { Change, Dependency, Dossier, Exception, Requirement, Test }
import /src/samples {
  any_of, approval, change, dependency, exception, failure, pass, rejection, spacecraft,
}

pub const components: List<Text> = ["nav", "valve", "radio"]
const tests: List<Text> = ["t1", "t2", "t3", "t4", "t5"]

// Nothing in the dossier is dated after second 5.
pub fn random_dossier(edit rng: Rng) -> Dossier {
  var dossier = Dossier { ..spacecraft(), requirements: random_requirements(edit rng), tests: [] }
  for id in tests {
    dossier.tests.push(Test { id, components: some_of(components, 1, edit rng) })
    for _ in 0..rng.below(4) {
      second = random_second(edit rng)
      dossier.runs.push(if rng.below(5) == 0 { failure(id, second) } else { pass(id, second) })
    }
  }

  for component in some_of(components + components, 0, edit rng) {
    dossier.changes.push(random_change(component, edit rng))
  }

  for requirement in copy dossier.requirements {
    add_signatures(edit dossier, requirement, edit rng)
  }

  for _ in 0..rng.below(4) {
    dossier.dependencies.push(random_dependency(components, edit rng))
  }

  dossier.reserved_tests = some_of(tests, 0, edit rng)
  dossier
}

// The same, with shared code that no test lists, so that there are long chains, forks and rings.
pub fn random_layered_dossier(edit rng: Rng) -> Dossier {
  var dossier = random_dossier(edit rng)
  for name in ["filter", "maths", "log", "bus", "clock"] {
    dossier.components.push(name)
    if rng.below(2) == 0 { dossier.changes.push(random_change(name, edit rng)) }
  }

  rng.shuffle(edit dossier.components)
  for _ in 0..rng.below(16) {
    dossier.dependencies.push(random_dependency(dossier.components, edit rng))
  }

  dossier
}

// Two of these only have the same id if they're the same change.
pub fn random_change(component: Str, edit rng: Rng) -> Change {
  second = random_second(edit rng)
  change("{component}@{second}", component, second)
}

pub fn random_dependency(names: [Text], edit rng: Rng) -> Dependency {
  dependency(names[rng.below(names.size)], names[rng.below(names.size)])
}

fn random_requirements(edit rng: Rng) -> List<Requirement> {
  var requirements = List<Requirement>(), under_review = Set<Text>()
  for i in 0..=rng.below(6) {
    var requirement = Requirement {
      id: "R{i}",
      parent: if i > 0 and rng.below(4) > 0 { "R{rng.below(i)}" } else { none },
      criteria: List.filled_by(rng.below(3), _ => any_of(some_of(tests, 1, edit rng))),
      reviewers: if rng.below(3) == 0 { some_of(["Ada", "Bo"], 1, edit rng) } else { [] },
    }

    if not requirement.reviewers.is_empty()
        or (requirement.parent is some(parent) and under_review.has(parent)) {
      under_review.add(requirement.id)
      if rng.below(2) == 0 { requirement.components = some_of(components, 1, edit rng) }
    }

    requirements.push(requirement)
  }

  rng.shuffle(edit requirements)
  requirements
}

fn add_signatures(edit dossier: Dossier, requirement: Requirement, edit rng: Rng) {
  id = requirement.id
  for name in requirement.reviewers {
    for _ in 0..rng.below(4) {
      second = random_second(edit rng)
      dossier.reviews.push(
        if rng.below(5) == 0 { rejection(id, name, second) } else { approval(id, name, second) }
      )
    }
  }

  for number in 0..rng.below(3) {
    dossier.exceptions.push(Exception {
      ..exception("X{number} for {id}", id),
      release: if rng.below(3) == 0 { "1.0" } else { dossier.release },
      signed_by: some_of(["Chair", "Safety", "Intern"], 0, edit rng),
    })
  }
}

// Returns from `least` to three of the names.
fn some_of(names: [Text], least: Size, edit rng: Rng) -> List<Text> {
  var shuffled = copy names
  rng.shuffle(edit shuffled)
  shuffled.first_items(least + rng.below(4 - least))
}

fn random_second(edit rng: Rng) -> u8 { u8(rng.below(6)) }
