// Why no outcome can do without the losses that are found.
part of losses

// A group that has no unfit text, and has the parts of each of its texts, has no tainted one.
pub proof fn stays_untainted(
  corpus: Corpus,
  group: [Version],
  tainted: [Version],
  unfit: [Version],
) {
  require are_tainted_by(corpus, tainted, unfit), every text in unfit { not group.has(text) }
  require every outer in group {
    every inner: Version {
      if holds(corpus, outer, inner) { group.has(inner) }
    }
  }

  claim every text in tainted { not group.has(text) }
  decreases tainted.size

  if tainted.size > 0 {
    stays_untainted(corpus, group, tainted[..tainted.size - 1], unfit)
  }
}

proof fn no_outcome_escapes(corpus: Corpus, lost: Losses, unfit: [Version], translations: [Link]) {
  require are_tainted_by(corpus, lost.tainted.keys(), unfit)
  require every text in lost.stuck { lost.tainted.has(text) }
  require all_lead_to(lost.barred.keys(), lost.stuck, translations)
  require every link in translations { translates(corpus, link.outer, link.inner) }
  claim lost.follow_from(corpus, unfit)

  prove every outcome: List<Portion> {
    if is_outcome(corpus, outcome) and avoids(outcome, unfit, lost.stuck) {
      lost.are_borne_by(outcome)
    }
  } by {
    tainted_is_never_whole(corpus, outcome, lost.tainted.keys(), unfit)
    barred_is_never_kept(corpus, outcome, lost.barred.keys(), lost.stuck, translations)
  }
}

proof fn tainted_is_never_whole(
  corpus: Corpus,
  outcome: [Portion],
  tainted: [Version],
  unfit: [Version],
) {
  require is_outcome(corpus, outcome), are_tainted_by(corpus, tainted, unfit)
  require every text in unfit { not keeps_whole(outcome, text) }
  claim every text in tainted { not keeps_whole(outcome, text) }

  whole = outcome.filter(kept => not kept.is_cut).map(kept => kept.text)
  prove every text: Version { whole.has(text) == keeps_whole(outcome, text) }
  stays_untainted(corpus, whole, tainted, unfit)
}

proof fn barred_is_never_kept(
  corpus: Corpus,
  outcome: [Portion],
  barred: [Version],
  stuck: [Version],
  translations: [Link],
) {
  require is_outcome(corpus, outcome), all_lead_to(barred, stuck, translations)
  require every text in stuck { not keeps(outcome, text) }
  require every link in translations { translates(corpus, link.outer, link.inner) }
  claim every text in barred { not keeps(outcome, text) }

  stays_clear(outcome.map(kept => kept.text), barred, stuck, translations)
}
