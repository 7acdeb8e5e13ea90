// What a dossier has to be like.

part of terms

pub spec fn has_distinct_requirements(dossier: Dossier) -> Bool {
  every i, a in dossier.requirements {
    every j, b in dossier.requirements {
      if a.id == b.id { i == j }
    }
  }
}

pub spec fn has_distinct_tests(dossier: Dossier) -> Bool {
  every i, a in dossier.tests {
    every j, b in dossier.tests {
      if a.id == b.id { i == j }
    }
  }
}
