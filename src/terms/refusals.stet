// What a refusal says of a dossier.

part of terms

// Whether the dossier has this very problem, in the entries that it names.
pub spec fn has_problem(dossier: Dossier, problem: Problem) -> Bool {
  match problem {
    :duplicate(entry) => lists_twice(dossier, entry)
    :undeclared(:component(name), entry) =>
      not dossier.components.has(name) and mentions_component(dossier, entry, name)
    :undeclared(:requirement(id), entry) =>
      not declares_requirement(dossier, id) and mentions_requirement(dossier, entry, id)
    :undeclared(:test(id), entry) =>
      not declares_test(dossier, id) and mentions_test(dossier, entry, id)
    :undeclared(_, _) => false
    :in_the_future(entry) => is_in_the_future(dossier, entry)
    :covers_nothing(id) => any test in dossier.tests {
      test.id == id and test.components.is_empty()
    }
    :empty_criterion(id, name) => any requirement in dossier.requirements {
      requirement.id == id and any criterion in requirement.criteria {
        criterion.name == name and criterion.tests.is_empty()
      }
    }
    :cycle(ids) => is_cycle(dossier, ids)
    :unlisted_reviewer(id, name) => any requirement in dossier.requirements {
      requirement.id == id
        and not requirement.reviewers.has(name)
        and has_reviewed(dossier, requirement, name)
    }
    :no_exception_signers => dossier.exception_signers.is_empty()
      and any exception in dossier.exceptions { exception.release == dossier.release }
    :no_requirements => dossier.requirements.is_empty()
    :blank_release => not is_visible(dossier.release)
    :blank_signer => has_blank(dossier.exception_signers)
    :blank_reviewer(id) => any requirement in dossier.requirements {
      requirement.id == id and has_blank(requirement.reviewers)
    }
    :unreviewed_components(id) => any at, requirement in dossier.requirements {
      requirement.id == id
        and not requirement.components.is_empty()
        and not is_under_review(dossier, at)
    }
  }
}

// Other entries may be repeated, so they're never at fault for it.
spec fn lists_twice(dossier: Dossier, entry: Entry) -> Bool {
  match entry {
    :requirement(id) => has_twice(dossier.requirements.map(requirement => requirement.id), id)
    :test(id) => has_twice(dossier.tests.map(test => test.id), id)
    :review(id, name) => any requirement in dossier.requirements {
      requirement.id == id and has_twice(requirement.reviewers, name)
    }
    :exception(id) => {
      current = dossier.exceptions.filter(exception => exception.release == dossier.release)
      has_twice(current.map(exception => exception.id), id)
    }
    :exception_signer(name) => has_twice(dossier.exception_signers, name)
    else => false
  }
}

pub spec fn has_twice(names: [Text], name: Str) -> Bool {
  any i, first in names {
    any j, second in names { i < j and first == name and second == name }
  }
}

spec fn mentions_component(dossier: Dossier, entry: Entry, name: Str) -> Bool {
  match entry {
    :requirement(id) => any requirement in dossier.requirements {
      requirement.id == id and requirement.components.has(name)
    }
    :test(id) => covers(dossier, id, name)
    :change(id) => any change in dossier.changes { change.id == id and change.component == name }
    :dependency(user, used) =>
      uses_directly(dossier.dependencies, user, used) and (name == user or name == used)
    else => false
  }
}

spec fn mentions_requirement(dossier: Dossier, entry: Entry, named: Str) -> Bool {
  match entry {
    :requirement(id) => has_parent(dossier, id, named)
    :review(id, reviewer) => id == named
      and any review in dossier.reviews { review.requirement == id and review.reviewer == reviewer }
    :exception(id) => any exception in dossier.exceptions {
      exception.id == id and exception.release == dossier.release and exception.requirement == named
    }
    else => false
  }
}

spec fn mentions_test(dossier: Dossier, entry: Entry, named: Str) -> Bool {
  match entry {
    :requirement(id) => any requirement in dossier.requirements {
      requirement.id == id and names_test(requirement, named)
    }
    :run(test, time) => test == named and has_run(dossier, test, time)
    :reserved_tests => dossier.reserved_tests.has(named)
    else => false
  }
}

spec fn is_in_the_future(dossier: Dossier, entry: Entry) -> Bool {
  match entry {
    :change(id) => any change in dossier.changes {
      change.id == id and change.made_at > dossier.as_of
    }
    :run(test, time) => time > dossier.as_of and has_run(dossier, test, time)
    :review(id, reviewer) => any review in dossier.reviews {
      review.requirement == id and review.reviewer == reviewer and review.signed_at > dossier.as_of
    }
    else => false
  }
}

spec fn has_run(dossier: Dossier, test: Str, time: Moment) -> Bool {
  any run in dossier.runs { run.test == test and run.started_at == time }
}

// Whether each is a child of the next, the last is a child of the first, and none is repeated.
spec fn is_cycle(dossier: Dossier, ids: [Text]) -> Bool {
  last = ids.last() else return false
  ids.all_distinct(id => id)
    and has_parent(dossier, last, ids[0])
    and every i in 1..ids.size { has_parent(dossier, ids[i - 1], ids[i]) }
}

spec fn has_parent(dossier: Dossier, id: Str, parent: Str) -> Bool {
  any requirement in dossier.requirements { requirement.id == id and requirement.parent == parent }
}
