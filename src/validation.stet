// Refuses a dossier whose mistakes could make bad evidence look good. For example, a change to a
// misspelled component would make nothing stale, and a pass dated next year would never go stale.

import ./dossier { Dossier, Requirement }
import ./hierarchy { Hierarchy }
import ./terms { has_distinct_requirements, has_problem }

// Why a dossier can't be assessed.
pub type Problem =
  // For a review, it's the requirement that asks for it twice, by repeating the reviewer's name.
  | duplicate(Entry)
  | undeclared(entry: Entry, named_by: Entry)
  // The entry is dated after the dossier's `as_of`.
  | in_the_future(Entry)
  // This test covers no component, so no change could make it stale.
  | covers_nothing(Text)
  // This criterion lists no tests, so nothing could show it.
  | empty_criterion(requirement: Text, criterion: Text)
  // Each of these requirements is a child of the next, and the last is a child of the first.
  | cycle(List<Text>)
  // The review is by someone who isn't among its requirement's reviewers.
  | unlisted_reviewer(requirement: Text, reviewer: Text)
  // This release has an exception but nobody has to sign it, so it would be in force unsigned.
  | no_exception_signers
  // A dossier without requirements would be ready without any evidence.
  | no_requirements
  // An exception signer is blank, so nobody's signature would count as one.
  | blank_signer
  // One of this requirement's reviewers is blank.
  | blank_reviewer(Text)
  // This requirement lists components, but neither it nor any above it has a reviewer. Only reviews
  // go by that list, so nothing would notice a change to them.
  | unreviewed_components(Text)
  // The release's name is blank, so an exception that names no release would match it.
  | blank_release

// Something that a dossier lists.
pub type Entry =
  | component(Text)
  | requirement(Text)
  | test(Text)
  | change(Text)
  | run(test: Text, started_at: Moment)
  | review(requirement: Text, reviewer: Text)
  | exception(Text)
  | exception_signer(Text)
  | dependency(user: Text, used: Text)
  | reserved_tests

Problem is Shown {
  fn text(self) -> Text {
    match self {
      :duplicate(:review(id, name)) => "{name} is listed twice as a reviewer of requirement {id}"
      :duplicate(entry) => "{entry} is listed twice"
      :undeclared(entry, named_by) => "{named_by} names {entry}, which isn't declared"
      :in_the_future(entry) => "{entry} is dated after the dossier"
      :covers_nothing(test) => "test {test} covers no component"
      :empty_criterion(id, criterion) => "criterion {criterion} of requirement {id} lists no tests"
      :cycle(ids) => "requirements are nested in a cycle: {ids.join(", ")}"
      :unlisted_reviewer(id, reviewer) => "{reviewer} isn't a reviewer of requirement {id}"
      :no_exception_signers => "this release has exceptions, but nobody is listed to sign them"
      :no_requirements => "the dossier has no requirements"
      :blank_signer => "an exception signer is blank"
      :blank_reviewer(id) => "a reviewer of requirement {id} is blank"
      :unreviewed_components(id) =>
        "requirement {id} lists components, but neither it nor any above it has a reviewer"
      :blank_release => "the release's name is blank"
    }
  }
}

Entry is Shown {
  fn text(self) -> Text {
    match self {
      :component(name) => "component {name}"
      :requirement(id) => "requirement {id}"
      :test(id) => "test {id}"
      :change(id) => "change {id}"
      :run(test, started_at) => "the run of {test} at {started_at}"
      :review(requirement, reviewer) => "the review of {requirement} by {reviewer}"
      :exception(id) => "exception {id}"
      :exception_signer(name) => "exception signer {name}"
      :dependency(user, used) => "the dependency of {user} on {used}"
      :reserved_tests => "the list of reserved tests"
    }
  }
}

// Fails with the first problem that it finds. It has to work out how the requirements are nested,
// so it returns that.
pub fn validate(dossier: Dossier) -> Hierarchy fails Problem {
  claim succeeds == terms.is_well_formed(dossier)
  claim if succeeds { result.requirements == dossier.requirements }
  claim if fails problem { has_problem(dossier, problem) }

  if is_blank(dossier.release) { fail :blank_release }
  if dossier.requirements.is_empty() { fail :no_requirements }
  components = Set.of(dossier.components)
  tests = distinct_ids(dossier.tests.map(test => test.id), id => :test(id))
  requirements = distinct_ids(dossier.requirements.map(each => each.id), id => :requirement(id))
  hierarchy = check_nesting(dossier, requirements)
  for requirement in dossier.requirements {
    check_requirement(dossier, requirement, tests, components)
  }

  check_tests(dossier, components)
  check_dependencies(dossier, components)
  check_changes(dossier, components)
  check_runs(dossier, tests)
  check_reviews(dossier)
  check_exceptions(dossier, requirements)
  check_components_are_reviewed(dossier, hierarchy)
  check_reserved_tests(dossier, tests)
  hierarchy
}

spec fn holds_just(names: Set<Text>, is_declared: fn(Text) -> Bool) -> Bool {
  every name: Text { names.has(name) == is_declared(name) }
}

fn distinct_ids(ids: [Text], entry: fn(Str) -> Entry) -> Set<Text> fails Problem {
  claim succeeds == ids.all_distinct(id => id)
  claim if succeeds { holds_just(result, id => ids.has(id)) }
  claim if fails problem {
    any id in ids {
      problem == :duplicate(entry(id)) and terms.has_twice(ids, id)
    }
  }

  var seen = Set<Text>()
  for id in ids {
    if not seen.add(id) { fail :duplicate(entry(id)) }
  }

  seen
}

// `Str.is_blank` would miss control characters and the marks of text direction.
fn is_blank(name: Str) -> Bool {
  claim result == not terms.is_visible(name)

  name.chars.all(c => {
    c.is_space()
      or c is '\u{0}'..='\u{1f}' | '\u{7f}'..='\u{9f}'
      or c is '\u{200b}'..='\u{200f}' | '\u{2060}' | '\u{feff}'
  })
}

fn check_nesting(dossier: Dossier, ids: Set<Text>) -> Hierarchy fails Problem {
  proved require has_distinct_requirements(dossier)
  proved require holds_just(ids, id => terms.declares_requirement(dossier, id))
  claim succeeds == terms.has_sound_nesting(dossier)
  claim if succeeds { result.requirements == dossier.requirements }
  claim if fails problem { has_problem(dossier, problem) }

  for requirement in dossier.requirements {
    if requirement.parent is some(parent) and not ids.has(parent) {
      fail :undeclared(:requirement(parent), :requirement(requirement.id))
    }
  }

  hierarchy = Hierarchy.of(dossier)
  if hierarchy.find_cycle() is some(cycle) {
    fail :cycle(cycle.map(at => dossier.requirements[at].id))
  }

  hierarchy
}

fn check_components_are_reviewed(dossier: Dossier, hierarchy: Hierarchy) fails Problem {
  proved require hierarchy.requirements == dossier.requirements
  claim succeeds == terms.has_reviewed_components(dossier)
  claim if fails problem { has_problem(dossier, problem) }

  has_reviewer = dossier.requirements.map(requirement => not requirement.reviewers.is_empty())
  is_reviewed = hierarchy.carry_down(has_reviewer)
  for i, requirement in dossier.requirements {
    if not requirement.components.is_empty() and not is_reviewed[i] {
      fail :unreviewed_components(requirement.id)
    }
  }
}

fn check_requirement(
  dossier: Dossier,
  requirement: Requirement,
  tests: Set<Text>,
  components: Set<Text>,
) fails Problem {
  proved require dossier.requirements.has(requirement)
  proved require holds_just(tests, id => terms.declares_test(dossier, id))
  proved require holds_just(components, name => dossier.components.has(name))
  claim succeeds == terms.is_sound_requirement(dossier, requirement)
  claim if fails problem { has_problem(dossier, problem) }

  entry = Entry.requirement(requirement.id)
  if requirement.reviewers.any(name => is_blank(name)) { fail :blank_reviewer(requirement.id) }
  _ = distinct_ids(requirement.reviewers, reviewer => :review(requirement.id, reviewer))
  for name in requirement.components {
    if not components.has(name) { fail :undeclared(:component(name), entry) }
  }

  for criterion in requirement.criteria {
    if criterion.tests.is_empty() { fail :empty_criterion(requirement.id, criterion.name) }
    for test in criterion.tests {
      if not tests.has(test) { fail :undeclared(:test(test), entry) }
    }
  }
}

fn check_tests(dossier: Dossier, components: Set<Text>) fails Problem {
  proved require holds_just(components, name => dossier.components.has(name))
  claim succeeds == terms.has_sound_tests(dossier)
  claim if fails problem { has_problem(dossier, problem) }

  for test in dossier.tests {
    if test.components.is_empty() { fail :covers_nothing(test.id) }
    for name in test.components {
      if not components.has(name) { fail :undeclared(:component(name), :test(test.id)) }
    }
  }
}

fn check_dependencies(dossier: Dossier, components: Set<Text>) fails Problem {
  proved require holds_just(components, name => dossier.components.has(name))
  claim succeeds == terms.has_sound_dependencies(dossier)
  claim if fails problem { has_problem(dossier, problem) }

  for dependency in dossier.dependencies {
    entry = Entry.dependency(dependency.user, dependency.used)
    if not components.has(dependency.user) { fail :undeclared(:component(dependency.user), entry) }
    if not components.has(dependency.used) { fail :undeclared(:component(dependency.used), entry) }
  }
}

fn check_changes(dossier: Dossier, components: Set<Text>) fails Problem {
  proved require holds_just(components, name => dossier.components.has(name))
  claim succeeds == terms.has_sound_changes(dossier)
  claim if fails problem { has_problem(dossier, problem) }

  for change in dossier.changes {
    entry = Entry.change(change.id)
    if not components.has(change.component) {
      fail :undeclared(:component(change.component), entry)
    }

    if change.made_at > dossier.as_of { fail :in_the_future(entry) }
  }
}

fn check_runs(dossier: Dossier, tests: Set<Text>) fails Problem {
  proved require holds_just(tests, id => terms.declares_test(dossier, id))
  claim succeeds == terms.has_sound_runs(dossier)
  claim if fails problem { has_problem(dossier, problem) }

  for run in dossier.runs {
    entry = Entry.run(run.test, run.started_at)
    if not tests.has(run.test) { fail :undeclared(:test(run.test), entry) }
    if run.started_at > dossier.as_of { fail :in_the_future(entry) }
  }
}

fn check_reserved_tests(dossier: Dossier, tests: Set<Text>) fails Problem {
  proved require holds_just(tests, id => terms.declares_test(dossier, id))
  claim succeeds == terms.declares_reserved_tests(dossier)
  claim if fails problem { has_problem(dossier, problem) }

  for test in dossier.reserved_tests {
    if not tests.has(test) { fail :undeclared(:test(test), :reserved_tests) }
  }
}

fn check_reviews(dossier: Dossier) fails Problem {
  proved require has_distinct_requirements(dossier)
  claim succeeds == terms.has_sound_reviews(dossier)
  claim if fails problem { has_problem(dossier, problem) }

  reviewers = reviewers_by_requirement(dossier.requirements)
  for review in dossier.reviews {
    entry = Entry.review(review.requirement, review.reviewer)
    listed = reviewers.get(review.requirement)
      else fail :undeclared(:requirement(review.requirement), entry)
    if not listed.has(review.reviewer) {
      fail :unlisted_reviewer(review.requirement, review.reviewer)
    }

    if review.signed_at > dossier.as_of { fail :in_the_future(entry) }
  }
}

fn reviewers_by_requirement(requirements: [Requirement]) -> Map<Text, Set<Text>> {
  claim every requirement in requirements { result.has(requirement.id) }
  claim every id, names in result {
    any requirement in requirements {
      requirement.id == id and holds_just(names, name => requirement.reviewers.has(name))
    }
  }

  var reviewers = Map<Text, Set<Text>>()
  for requirement in requirements { reviewers[requirement.id] = Set.of(requirement.reviewers) }
  reviewers
}

// Another release's exceptions aren't checked, since their requirements may have been retired.
fn check_exceptions(dossier: Dossier, requirements: Set<Text>) fails Problem {
  proved require holds_just(requirements, id => terms.declares_requirement(dossier, id))
  claim succeeds == terms.has_sound_exceptions(dossier)
  claim if fails problem { has_problem(dossier, problem) }

  current = dossier.exceptions.filter(exception => exception.release == dossier.release)
  if not current.is_empty() and dossier.exception_signers.is_empty() { fail :no_exception_signers }
  if dossier.exception_signers.any(name => is_blank(name)) { fail :blank_signer }
  _ = distinct_ids(dossier.exception_signers, name => :exception_signer(name))
  _ = distinct_ids(current.map(exception => exception.id), id => :exception(id))
  for exception in current {
    if not requirements.has(exception.requirement) {
      fail :undeclared(:requirement(exception.requirement), :exception(exception.id))
    }
  }
}
