// Why the gaps and statuses that `judge` works out are the ones that the terms call for.

part of findings

proof fn gaps_add_up(
  dossier: Dossier,
  at: Int,
  own: [Gap],
  below: [Gap],
  relief: Relief,
  all: [Gap],
) {
  require 0 <= at < dossier.requirements.size, relief.is_for(dossier, dossier.requirements[at].id)
  require lists_just(own, gap => has_own_gap(dossier, at, gap))
  require every gap: Gap { below.has(gap) == has_gap_below(dossier, at, gap) }
  require every gap: Gap {
    all.has(gap)
      == (own.has(gap) or below.has(gap) or (not terms.is_met(dossier, at) and relief.lacks(gap)))
  }

  claim terms.are_gaps_of(dossier, at, all)
}
