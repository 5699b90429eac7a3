// A document's best outcome: the one it would get if all that may still be requested were granted.
import ./clearance { Clearance, has_known_terms }
import ./contents { Version, holds, is_rooted }
import ./corpus { Corpus }
import ./losses { Losses, are_tainted_by }
import ./portion { Portion, is_outcome, keeps, keeps_whole }
import ./survey { Survey, cannot_be_cleared }
import ./terms { more_is_enough }

part proofs/prospects

// The text's terms can be met without anything that's ruled out, if what's unknown turns out to
// suit.
pub spec fn is_attainable(rules: Clearance, goal: Portion) -> Bool {
  opaque

  if not has_setback(rules, goal.text.work) { return true }
  work = rules.corpus.works.get(goal.text.work) else return true
  terms = work.terms else return true
  any licenses: List<Text> {
    terms.is_met_by(licenses)
      and every name in licenses { terms.mentions(name) and could_suit(rules, goal, name) }
  }
}

// All that the license lacks may be requested. One that isn't in the table may turn out to suit.
pub spec fn could_suit(rules: Clearance, goal: Portion, name: Str) -> Bool {
  id = goal.text.work
  license = rules.corpus.licenses.get(name) else return true
  if rules.corpus.is_untraceable(id) { return rules.suits(id, license, goal.changes()) }
  every answer in rules.corpus.answers_about(id) {
    if rules.heeds(answer, name, :refused) {
      (every use in answer.permissions {
        not rules.needs(use, goal.changes()) or rules.permits(id, license, use)
      })
        and every obligation in answer.waivers {
          not license.obligations.has(obligation) or rules.settles(id, license, obligation)
        }
    }
  }
}

// An untraceable work's unknown terms are out of reach, since nobody may ask about them.
pub spec fn is_within_reach(rules: Clearance, goals: [Portion]) -> Bool {
  is_outcome(rules.corpus, goals) and every goal in goals {
    is_attainable(rules, goal) and not is_lost(rules.corpus, goal.text.work)
  }
}

pub spec fn is_lost(corpus: Corpus, id: Str) -> Bool {
  corpus.is_untraceable(id) and not has_known_terms(corpus, id)
}

// This outcome has only texts that the document leads to. No outcome within reach keeps a text that
// this one excludes or removes, or keeps one whole that this one cuts.
pub spec fn is_best(rules: Clearance, root: Version, goals: [Portion]) -> Bool {
  opaque

  is_outcome(rules.corpus, goals)
    and is_rooted(rules.corpus, root, goals.map(goal => goal.text))
    and every other: List<Portion> {
      if is_within_reach(rules, other) {
        (keeps(goals, root) or not keeps(other, root)) and every goal in goals {
          not (goal.is_cut and keeps_whole(other, goal.text)) and every inner: Version {
            if holds(rules.corpus, goal.text, inner) {
              keeps(goals, inner) or not keeps(other, inner)
            }
          }
        }
      }
    }
}

// Nothing in the corpus limits what this edition may request.
pub spec fn has_no_setbacks(rules: Clearance) -> Bool {
  every id: Text { not has_setback(rules, id) }
}

// Each goal is for a different one of the document's texts. A work that's cut as it was written is
// cut in translation too.
pub spec fn are_goals_in(found: Survey, goals: [Portion]) -> Bool {
  every at, goal in goals {
    found.texts.has(goal.text)
      and not (goal.is_cut and keeps_whole(goals, goal.text.in_translation()))
      and every earlier in 0..at { goals[earlier].text != goal.text }
  }
}

// Returns the texts that the best outcome keeps, nearest first, or none of them if it's exclusion.
// Unknown terms are taken to suit, except those of the works that are given up.
pub fn best_outcome(found: Survey, given_up: Set<Text>) -> List<Portion> {
  proved require every id in given_up { is_lost(found.rules.corpus, id) }
  claim is_best(found.rules, found.root, result)
  claim are_goals_in(found, result)
  claim if has_no_setbacks(found.rules) {
    every text in found.texts { keeps_whole(result, text) }
  }

  rules = found.rules
  hopeless =
    found.unfit.filter(text => is_beyond_hope(rules, Portion { text, is_cut: false }, given_up))
  if hopeless.is_empty() {
    whole = found.texts.map(text => Portion { text, is_cut: false })
    proof whole_is_best(found, whole)
    return whole
  }

  proof hopeless_means_setback(rules, Portion { text: hopeless[0], is_cut: false }, given_up)

  lost =
    losses.spread(rules.corpus, found.texts, hopeless, cut => is_beyond_hope(rules, cut, given_up))
  proof translation_is_tainted_too(found, given_up, hopeless, lost)
  proof nothing_does_better(rules, given_up, hopeless, lost)
  best = if lost.barred.has(found.root) { [] } else { found.what_remains(lost) }
  proof remainder_is_best(found, lost, best)
  best
}

fn is_beyond_hope(rules: Clearance, goal: Portion, given_up: Set<Text>) -> Bool {
  claim result == is_hopeless(rules, goal, given_up)

  given_up.has(goal.text.work) or not can_attain(rules, goal)
}

fn can_attain(rules: Clearance, goal: Portion) -> Bool {
  claim result == is_attainable(rules, goal)

  if not has_setback(rules, goal.text.work) { return true }
  terms = rules.corpus.works[goal.text.work].terms else return true
  open = terms.names().filter(name => may_come_to_suit(rules, goal, name))
  prove every licenses: List<Text> {
    if terms.is_met_by(licenses)
        and every name in licenses { terms.mentions(name) and could_suit(rules, goal, name) } {
      terms.is_met_by(open)
    }
  } by {
    more_is_enough(terms, licenses, open)
  }

  terms.choose(open) is not none
}

// Whether anything limits what may be requested about a work.
pub fn has_setback(rules: Clearance, id: Str) -> Bool {
  claim if result {
    rules.corpus.works.get(id) is some(work) and work.is_untraceable
      or rules.corpus.answers.get(id) is some(group)
        and any answer in group { answer.outcome is :refused }
  }

  rules.corpus.is_untraceable(id)
    or rules.corpus.answers_about(id).any(answer => rules.heeds(answer, answer.license, :refused))
}

fn may_come_to_suit(rules: Clearance, goal: Portion, name: Str) -> Bool {
  claim result == could_suit(rules, goal, name)

  license = rules.corpus.licenses.get(name) else return true
  not rules.is_ruled_out(goal.text.work, rules.gap(goal.text.work, license, goal.changes()))
}
