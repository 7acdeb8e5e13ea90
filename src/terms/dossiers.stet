// What a dossier has to be like.

part of terms

pub spec fn is_well_formed(dossier: Dossier) -> Bool {
  is_visible(dossier.release)
    and not dossier.requirements.is_empty()
    and has_distinct_tests(dossier)
    and has_distinct_requirements(dossier)
    and has_sound_nesting(dossier)
    and (every requirement in dossier.requirements { is_sound_requirement(dossier, requirement) })
    and has_sound_tests(dossier)
    and has_sound_dependencies(dossier)
    and has_sound_changes(dossier)
    and has_sound_runs(dossier)
    and has_sound_reviews(dossier)
    and has_sound_exceptions(dossier)
    and has_reviewed_components(dossier)
    and declares_reserved_tests(dossier)
}

pub spec fn has_distinct_requirements(dossier: Dossier) -> Bool {
  every i, a in dossier.requirements {
    every j, b in dossier.requirements {
      if a.id == b.id { i == j }
    }
  }
}

pub spec fn has_distinct_tests(dossier: Dossier) -> Bool {
  every i, a in dossier.tests {
    every j, b in dossier.tests {
      if a.id == b.id { i == j }
    }
  }
}

pub spec fn has_sound_nesting(dossier: Dossier) -> Bool {
  declares_parents(dossier)
    and every at in 0..dossier.requirements.size { is_rooted(dossier.requirements, at) }
}

pub spec fn declares_parents(dossier: Dossier) -> Bool {
  every requirement in dossier.requirements {
    if requirement.parent is some(parent) { declares_requirement(dossier, parent) }
  }
}

pub spec fn is_sound_requirement(dossier: Dossier, requirement: Requirement) -> Bool {
  requirement.reviewers.all_distinct(name => name)
    and not has_blank(requirement.reviewers)
    and (every name in requirement.components { dossier.components.has(name) })
    and every criterion in requirement.criteria {
      not criterion.tests.is_empty()
        and every test in criterion.tests { declares_test(dossier, test) }
    }
}

pub spec fn has_reviewed_components(dossier: Dossier) -> Bool {
  every at, requirement in dossier.requirements {
    requirement.components.is_empty() or is_under_review(dossier, at)
  }
}

// Whether the requirement at this position, or any above it, has a reviewer.
pub spec fn is_under_review(dossier: Dossier, at: Int) -> Bool {
  any upper, requirement in dossier.requirements {
    is_within(dossier.requirements, at, upper) and not requirement.reviewers.is_empty()
  }
}

pub spec fn has_sound_tests(dossier: Dossier) -> Bool {
  every test in dossier.tests {
    not test.components.is_empty()
      and every name in test.components { dossier.components.has(name) }
  }
}

pub spec fn has_sound_dependencies(dossier: Dossier) -> Bool {
  every dependency in dossier.dependencies {
    dossier.components.has(dependency.user) and dossier.components.has(dependency.used)
  }
}

pub spec fn has_sound_changes(dossier: Dossier) -> Bool {
  every change in dossier.changes {
    dossier.components.has(change.component) and change.made_at <= dossier.as_of
  }
}

pub spec fn has_sound_runs(dossier: Dossier) -> Bool {
  every run in dossier.runs {
    declares_test(dossier, run.test) and run.started_at <= dossier.as_of
  }
}

pub spec fn declares_reserved_tests(dossier: Dossier) -> Bool {
  every test in dossier.reserved_tests { declares_test(dossier, test) }
}

pub spec fn has_sound_reviews(dossier: Dossier) -> Bool {
  every review in dossier.reviews {
    review.signed_at <= dossier.as_of and any requirement in dossier.requirements {
      requirement.id == review.requirement and requirement.reviewers.has(review.reviewer)
    }
  }
}

// Only this release's exceptions matter.
pub spec fn has_sound_exceptions(dossier: Dossier) -> Bool {
  current = dossier.exceptions.filter(exception => exception.release == dossier.release)
  dossier.exception_signers.all_distinct(name => name)
    and not has_blank(dossier.exception_signers)
    and current.all_distinct(exception => exception.id)
    and every exception in current {
      declares_requirement(dossier, exception.requirement)
        and not dossier.exception_signers.is_empty()
    }
}

// Whether the name has anything besides white space, control characters and these invisible ones.
pub spec fn is_visible(name: Str) -> Bool {
  any c in name.chars {
    not c.is_space()
      and not (Int(c) <= 0x1f or 0x7f <= Int(c) <= 0x9f)
      and not (0x200b <= Int(c) <= 0x200f or Int(c) == 0x2060 or Int(c) == 0xfeff)
  }
}

pub spec fn has_blank(names: [Text]) -> Bool {
  any name in names { not is_visible(name) }
}

pub spec fn declares_requirement(dossier: Dossier, id: Str) -> Bool {
  any requirement in dossier.requirements { requirement.id == id }
}

pub spec fn declares_test(dossier: Dossier, id: Str) -> Bool {
  any test in dossier.tests { test.id == id }
}
