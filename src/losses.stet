// How the loss of a text spreads to those around it. The verdict and the best outcome both follow
// this rule, and differ only in which portions they rule out.
import ./contents { Link, Version, all_lead_to, holds, stays_clear, stays_within, translates }
import ./corpus { Corpus }
import ./portion { Portion, is_outcome, keeps, keeps_whole }

part proofs/losses

// A text is *unfit* if it's ruled out even when it's left whole, and *tainted* if it's unfit or
// holds a tainted text. It's *stuck* if it's tainted, and is ruled out once it's cut. It's *barred*
// if it's stuck or translates a barred text, since then no removal would let it be published.
pub data Losses { tainted: Set<Version>, stuck: List<Version>, barred: Set<Version> }

// Among these texts, each is tainted by any of its parts, and barred by its original.
pub spec fn Losses.have_spread(self, corpus: Corpus, texts: [Version]) -> Bool {
  (every text in @barred { @tainted.has(text) }) and every outer in texts {
    every inner: Version {
      (not holds(corpus, outer, inner) or @tainted.has(outer) or not @tainted.has(inner))
        and (not translates(corpus, outer, inner) or @barred.has(outer) or not @barred.has(inner))
    }
  }
}

// Each text is unfit, or holds an earlier one.
pub spec fn are_tainted_by(corpus: Corpus, tainted: [Version], unfit: [Version]) -> Bool {
  every at, outer in tainted {
    unfit.has(outer) or any earlier in 0..at { holds(corpus, outer, tainted[earlier]) }
  }
}

// The outcome keeps no barred text, and keeps no tainted one whole.
pub spec fn Losses.are_borne_by(self, outcome: [Portion]) -> Bool {
  (every text in @barred { not keeps(outcome, text) })
    and every text in @tainted { not keeps_whole(outcome, text) }
}

// The outcome keeps no unfit text whole, and no stuck one cut.
pub spec fn avoids(outcome: [Portion], unfit: [Version], stuck: [Version]) -> Bool {
  every kept in outcome {
    if kept.is_cut { not stuck.has(kept.text) } else { not unfit.has(kept.text) }
  }
}

pub spec fn Losses.follow_from(self, corpus: Corpus, unfit: [Version]) -> Bool {
  every outcome: List<Portion> {
    if is_outcome(corpus, outcome) and avoids(outcome, unfit, @stuck) { @are_borne_by(outcome) }
  }
}

// Returns what the unfit texts cost a document. `is_ruled_out` is only asked about cut portions.
pub fn spread(
  corpus: Corpus,
  texts: [Version],
  unfit: [Version],
  is_ruled_out: pure fn(Portion) -> Bool,
) -> Losses {
  claim result.have_spread(corpus, texts)
  claim every text in unfit { result.tainted.has(text) }
  claim every text in result.stuck { result.barred.has(text) }
  claim every text in result.tainted {
    result.stuck.has(text) == is_ruled_out(Portion { text, is_cut: true })
  }

  // Nothing is lost without cause.
  claim are_tainted_by(corpus, result.tainted.keys(), unfit) and result.follow_from(corpus, unfit)

  // Most documents lose nothing. Skipping the links saves up to 15% of a review's time.
  if unfit.is_empty() { return Losses { tainted: Set(), stuck: [], barred: Set() } }

  links = contents.links_from(corpus, texts)
  tainted = contents.leading_to(unfit, links)

  // An excerpt can be removed from its text, but an original can't be removed from its translation.
  stuck = tainted.keys().into_filtered(text => is_ruled_out(Portion { text, is_cut: true }))
  translations = links.filter(link => link.is_translation(corpus))
  barred = contents.leading_to(stuck, translations)

  lost = Losses { tainted, stuck, barred }
  proof stays_within(lost.tainted, lost.barred.keys(), lost.stuck, translations)
  proof no_outcome_escapes(corpus, lost, unfit, translations)
  lost
}
