// Works out which of the texts in one document have to be cut, and which can't be published at all.
import graph
import ./clearance { Clearance, known_terms }
import ./contents { Version, are_distinct, holds, is_rooted }
import ./losses { Losses, are_tainted_by }
import ./portion { Portion, is_outcome, keeps }

// A portion that's published, the licenses that it's published under, and the refs of the grants
// that it relies on. The portion's fields are spelled out, since callers and the JSON see them.
pub data Retained { text: Version, is_cut: Bool, licenses: List<Text>, grants: List<Text> = [] }

internal fn Retained.portion(self) -> Portion {
  claim result.text == @text and result.is_cut == @is_cut

  Portion { text: @text, is_cut: @is_cut }
}

pub spec fn portions(retained: [Retained]) -> [Portion] { retained.map(kept => kept.portion()) }

pub spec fn is_cleared(rules: Clearance, kept: Retained) -> Bool {
  rules.clears(kept.text.work, kept.portion().changes(), kept.licenses)
}

pub spec fn has_first_choice(rules: Clearance, kept: Retained) -> Bool {
  rules.is_first_choice(kept.text.work, kept.portion().changes(), kept.licenses)
}

pub spec fn cites_its_grants(rules: Clearance, kept: Retained) -> Bool {
  rules.relies_on(kept.grants, kept.text.work, kept.portion().changes(), kept.licenses)
}

// Whether an edition may publish these texts together, each under its own licenses.
pub spec fn is_lawful(rules: Clearance, plan: [Retained]) -> Bool {
  is_outcome(rules.corpus, portions(plan)) and every kept in plan { is_cleared(rules, kept) }
}

// All the texts in a document, and what it loses as things stand. The unfit ones are those whose
// own terms don't suit the edition even when they're left whole.
pub type Survey {
  pub readonly rules: Clearance,
  pub readonly root: Version,
  pub readonly texts: List<Version>,
  pub readonly unfit: List<Version>,
  pub readonly losses: Losses,
}
  claim @texts.has(@root) and is_rooted(@rules.corpus, @root, @texts) and are_distinct(@texts)
  claim every outer in @texts {
    every inner: Version {
      if holds(@rules.corpus, outer, inner) { @texts.has(inner) }
    }
  }
  claim every text: Version {
    @unfit.has(text)
      == (@texts.has(text) and cannot_be_cleared(@rules, Portion { text, is_cut: false }))
  }
  claim @losses.have_spread(@rules.corpus, @texts)
  claim every text in @unfit { @losses.barred.has(text) }
  claim every text in @texts {
    @losses.barred.has(text)
      or not cannot_be_cleared(@rules, Portion { text, is_cut: @losses.tainted.has(text) })
  }

  // Nothing is tainted without cause.
  claim @losses.tainted.is_empty() or not @unfit.is_empty()
  claim are_tainted_by(@rules.corpus, @losses.tainted.keys(), @unfit)

  // No lawful plan keeps a barred text, or keeps a tainted one whole.
  claim every plan: List<Retained> {
    if is_lawful(@rules, plan) { @losses.are_borne_by(portions(plan)) }
  }

pub table Problem  | description: Str {
  unknown_terms    | "has unknown terms"
  unsuitable_terms | "has no terms that suit this edition"
  cannot_be_cut    | "holds a passage that would have to be removed, and may not be cut"
}

// `work` is the barred text itself, or an original that it translates. If it's blamed in
// translation, it may still be fine as it was written.
pub data Reason { work: Text, is_translated: Bool = false, problem: Problem }

pub fn Reason.text(self) -> Version { Version { work: @work, is_translated: @is_translated } }

// There's no lawful way for the edition to publish the text that's blamed.
pub spec fn is_to_blame(rules: Clearance, reason: Reason) -> Bool {
  every plan: List<Retained> {
    if is_lawful(rules, plan) { not keeps(portions(plan), reason.text()) }
  }
}

pub fn Survey.new(rules: Clearance, document: Str) -> Survey {
  root = Version { work: document }
  texts = contents.everything_in(rules.corpus, root)
  unfit = without_licenses(rules, texts, is_cut: false)
  lost = losses.spread(rules.corpus, texts, unfit, cut => licenses_for(rules, cut) is none)
  prove lost.tainted.is_empty() or unfit.has(lost.tainted.keys()[0])
  prove every text in unfit { cannot_be_cleared(rules, Portion { text, is_cut: true }) }
  prove every text in unfit { lost.stuck.has(text) }  // This step keeps the search short.
  proof lawful_plans_bear(rules, lost, unfit)
  Survey { rules, root, texts, unfit, losses: lost }
}

// These portions are just what's left of the document after those losses.
pub spec fn Survey.is_left_with(self, lost: Losses, remains: [Portion]) -> Bool {
  texts = remains.map(kept => kept.text)
  keeps(remains, @root)
    and is_rooted(@rules.corpus, @root, texts)
    and are_distinct(texts)
    and every kept in remains {
      @texts.has(kept.text)
        and not lost.barred.has(kept.text)
        and kept.is_cut == lost.tainted.has(kept.text)
        and every inner: Version {
          if holds(@rules.corpus, kept.text, inner) {
            keeps(remains, inner) or lost.barred.has(inner)
          }
        }
    }
}

// Returns the portions that these losses leave, nearest first.
pub fn Survey.what_remains(self, lost: Losses) -> List<Portion> {
  proved require lost.have_spread(@rules.corpus, @texts), not lost.barred.has(@root)
  claim @is_left_with(lost, result) and is_outcome(@rules.corpus, result)

  texts = contents.everything_in(@rules.corpus, @root, skipped: lost.barred)
  proof contents.has_all_rooted(@rules.corpus, @root, @texts, texts)
  remains = texts.map(text => Portion { text, is_cut: lost.tainted.has(text) })
  prove remains.map(kept => kept.text) == texts
  prove every text in texts { keeps(remains, text) }
  remains
}

pub fn licenses_for(rules: Clearance, portion: Portion) -> List<Text>? {
  rules.licenses_for(portion.text.work, portion.changes())
}

pub spec fn cannot_be_cleared(rules: Clearance, portion: Portion) -> Bool {
  every licenses: List<Text> {
    not rules.clears(portion.text.work, portion.changes(), licenses)
  }
}

fn without_licenses(rules: Clearance, texts: [Version], is_cut: Bool) -> List<Version> {
  claim every text in result {
    texts.has(text) and cannot_be_cleared(rules, Portion { text, is_cut })
  }

  claim every text in texts {
    result.has(text) or not cannot_be_cleared(rules, Portion { text, is_cut })
  }

  texts.filter(text => licenses_for(rules, Portion { text, is_cut }) is none)
}

pub fn Survey.why_barred(self, text: Version) -> Reason {
  require @losses.barred.has(text)
  claim is_to_blame(@rules, result)

  lineage = graph.reachable([text], outer => contents.originals(@rules.corpus, outer)).keys()
  if without_licenses(@rules, lineage, is_cut: false).first() is some(unfit) {
    is_known = known_terms(@rules.corpus, unfit.work) is not none
    return Reason {
      work: unfit.work,
      is_translated: unfit.is_translated,
      problem: if is_known { :unsuitable_terms } else { :unknown_terms },
    }
  }

  stuck = without_licenses(@rules, lineage.filter(each => @losses.tainted.has(each)), is_cut: true)
  uncut = stuck.first() else panic("a text is only barred by its own terms or an original's")
  Reason { work: uncut.work, is_translated: uncut.is_translated, problem: :cannot_be_cut }
}

// A lawful plan is an outcome that avoids the unfit and the stuck, since neither can be cleared.
proof fn lawful_plans_bear(rules: Clearance, lost: Losses, unfit: [Version]) {
  require lost.follow_from(rules.corpus, unfit)
  require every text in unfit { cannot_be_cleared(rules, Portion { text, is_cut: false }) }
  require every text in lost.stuck { cannot_be_cleared(rules, Portion { text, is_cut: true }) }
  claim every plan: List<Retained> {
    if is_lawful(rules, plan) { lost.are_borne_by(portions(plan)) }
  }
}
