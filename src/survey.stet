// Works out which of the texts in one document have to be cut, and which can't be published at all.
import graph
import ./clearance { Clearance, known_terms }
import ./contents { Link, Version, all_lead_to, holds, stays_clear, stays_within, translates }
import ./portion { Portion, is_outcome, keeps, keeps_whole }

// A portion that's published, the licenses that it's published under, and the refs of the grants
// that it relies on. The portion's fields are spelled out, since callers and the JSON see them.
pub data Retained { text: Version, is_cut: Bool, licenses: List<Text>, grants: List<Text> = [] }

internal fn Retained.portion(self) -> Portion { Portion { text: @text, is_cut: @is_cut } }

pub spec fn portions(retained: [Retained]) -> [Portion] { retained.map(kept => kept.portion()) }

pub spec fn is_cleared(rules: Clearance, kept: Retained) -> Bool {
  rules.clears(kept.text.work, kept.portion().changes(), kept.licenses)
}

pub spec fn has_first_choice(rules: Clearance, kept: Retained) -> Bool {
  rules.is_first_choice(kept.text.work, kept.portion().changes(), kept.licenses)
}

pub spec fn cites_its_grants(rules: Clearance, kept: Retained) -> Bool {
  rules.relies_on(kept.grants, kept.text.work, kept.portion().changes(), kept.licenses)
}

// Whether an edition may publish these texts together, each under its own licenses.
pub spec fn is_lawful(rules: Clearance, plan: [Retained]) -> Bool {
  is_outcome(rules.corpus, portions(plan)) and every kept in plan { is_cleared(rules, kept) }
}

// A text is *unfit* if its own terms don't suit the edition even when it's left whole, *tainted* if
// it's unfit or holds a text that is, and *barred* if no removal would let it be published.
pub type Survey {
  pub readonly rules: Clearance,
  pub readonly root: Version,
  pub readonly texts: List<Version>,
  pub readonly unfit: List<Version>,
  pub readonly tainted: Set<Version>,
  pub readonly barred: Set<Version>,
}
  claim @texts.has(@root) and contents.is_rooted(@rules.corpus, @root, @texts)
  claim contents.are_distinct(@texts)
  claim every text: Version {
    @unfit.has(text)
      == (@texts.has(text) and cannot_be_cleared(@rules, Portion { text, is_cut: false }))
  }
  claim every outer in @texts {
    every inner: Version {
      if holds(@rules.corpus, outer, inner) {
        @texts.has(inner) and (@tainted.has(outer) or not @tainted.has(inner))
      }
    }
  }
  claim every outer in @texts {
    every inner: Version {
      if translates(@rules.corpus, outer, inner) and @barred.has(inner) { @barred.has(outer) }
    }
  }
  claim every text in @barred { @tainted.has(text) }
  claim every text in @texts {
    @barred.has(text) or not cannot_be_cleared(@rules, Portion { text, is_cut: @tainted.has(text) })
  }

  // Nothing is tainted without cause.
  claim @tainted.is_empty() or not @unfit.is_empty()
  claim every at, outer in @tainted.keys() {
    @barred.has(outer)
      or any earlier in 0..at { holds(@rules.corpus, outer, @tainted.keys()[earlier]) }
  }

  // No lawful plan keeps a barred text, or keeps a tainted one whole.
  claim every plan: List<Retained> {
    if is_lawful(@rules, plan) {
      (every text in @barred { not keeps(portions(plan), text) })
        and every text in @tainted { not keeps_whole(portions(plan), text) }
    }
  }

pub table Problem  | description: Str {
  unknown_terms    | "has unknown terms"
  unsuitable_terms | "has no terms that suit this edition"
  cannot_be_cut    | "holds a passage that would have to be removed, and may not be cut"
}

// `work` is the barred text itself, or an original that it translates. If it's blamed in
// translation, it may still be fine as it was written.
pub data Reason { work: Text, is_translated: Bool = false, problem: Problem }

pub fn Reason.text(self) -> Version { Version { work: @work, is_translated: @is_translated } }

// There's no lawful way for the edition to publish the text that's blamed.
pub spec fn is_to_blame(rules: Clearance, reason: Reason) -> Bool {
  every plan: List<Retained> {
    if is_lawful(rules, plan) { not keeps(portions(plan), reason.text()) }
  }
}

pub fn Survey.new(rules: Clearance, document: Str) -> Survey {
  root = Version { work: document }
  texts = contents.everything_in(rules.corpus, root)
  links = contents.links_from(rules.corpus, texts)
  unfit = without_licenses(rules, texts, is_cut: false)
  tainted = contents.leading_to(unfit, links)
  prove tainted.is_empty() or unfit.has(tainted.keys()[0])

  // An excerpt can be removed from its text, but an original can't be removed from its translation.
  stuck = without_licenses(rules, tainted.keys(), is_cut: true)
  translations = links.filter(link => link.is_translation(rules.corpus))
  barred = contents.leading_to(stuck, translations)

  proof stays_within(tainted, barred.keys(), stuck, translations)
  prove every plan: List<Retained> {
    if is_lawful(rules, plan) {
      (every text in barred { not keeps(portions(plan), text) })
        and every text in tainted { not keeps_whole(portions(plan), text) }
    }
  } by {
    tainted_is_never_whole(rules, plan, tainted.keys(), unfit, links)
    barred_is_never_kept(rules, plan, barred.keys(), stuck, translations)
  }

  Survey { rules, root, texts, unfit, tainted, barred }
}

pub fn licenses_for(rules: Clearance, portion: Portion) -> List<Text>? {
  rules.licenses_for(portion.text.work, portion.changes())
}

pub spec fn cannot_be_cleared(rules: Clearance, portion: Portion) -> Bool {
  every licenses: List<Text> {
    not rules.clears(portion.text.work, portion.changes(), licenses)
  }
}

fn without_licenses(rules: Clearance, texts: [Version], is_cut: Bool) -> List<Version> {
  claim every text in result {
    texts.has(text) and cannot_be_cleared(rules, Portion { text, is_cut })
  }

  claim every text in texts {
    result.has(text) or not cannot_be_cleared(rules, Portion { text, is_cut })
  }

  texts.filter(text => licenses_for(rules, Portion { text, is_cut }) is none)
}

pub fn Survey.why_barred(self, text: Version) -> Reason {
  require @barred.has(text)
  claim is_to_blame(@rules, result)

  lineage = graph.reachable([text], outer => contents.originals(@rules.corpus, outer)).keys()
  if without_licenses(@rules, lineage, is_cut: false).first() is some(unfit) {
    is_known = known_terms(@rules.corpus, unfit.work) is not none
    return Reason {
      work: unfit.work,
      is_translated: unfit.is_translated,
      problem: if is_known { :unsuitable_terms } else { :unknown_terms },
    }
  }

  stuck = without_licenses(@rules, lineage.filter(each => @tainted.has(each)), is_cut: true)
  uncut = stuck.first() else panic("a text is only barred by its own terms or an original's")
  Reason { work: uncut.work, is_translated: uncut.is_translated, problem: :cannot_be_cut }
}

proof fn tainted_is_never_whole(
  rules: Clearance,
  plan: [Retained],
  tainted: [Version],
  unfit: [Version],
  links: [Link],
) {
  require is_lawful(rules, plan), all_lead_to(tainted, unfit, links)
  require every text in unfit { cannot_be_cleared(rules, Portion { text, is_cut: false }) }
  require every link in links { holds(rules.corpus, link.outer, link.inner) }
  claim every text in tainted { not keeps_whole(portions(plan), text) }

  whole = plan.filter(kept => not kept.is_cut).map(kept => kept.text)
  prove every text: Version { whole.has(text) == keeps_whole(portions(plan), text) }
  stays_clear(whole, tainted, unfit, links)
}

proof fn barred_is_never_kept(
  rules: Clearance,
  plan: [Retained],
  barred: [Version],
  stuck: [Version],
  translations: [Link],
) {
  require is_lawful(rules, plan), all_lead_to(barred, stuck, translations)
  require every text in stuck {
    cannot_be_cleared(rules, Portion { text, is_cut: true })
      and not keeps_whole(portions(plan), text)
  }

  require every link in translations { translates(rules.corpus, link.outer, link.inner) }
  claim every text in barred { not keeps(portions(plan), text) }

  all = plan.map(kept => kept.text)
  stays_clear(all, barred, stuck, translations)
}
