// A document's best outcome: the one it would get if all that may still be requested were granted.
import ./clearance { Changes, Clearance, has_known_terms }
import ./contents { Version, holds, is_rooted, translates }
import ./corpus { Corpus }
import ./survey { Survey }

// A text that an outcome keeps, and whether anything is removed from it, at any depth.
pub data Goal { text: Version, is_cut: Bool }

pub fn Goal.changes(self) -> Changes {
  Changes { is_translated: @text.is_translated, is_cut: @is_cut }
}

// Each text comes with any original that it translates, and unless it's cut, with the whole of all
// its parts.
pub spec fn is_outcome(corpus: Corpus, goals: [Goal]) -> Bool {
  every goal in goals {
    every inner: Version {
      (not translates(corpus, goal.text, inner) or includes(goals, inner))
        and (goal.is_cut or not holds(corpus, goal.text, inner) or includes_whole(goals, inner))
    }
  }
}

pub spec fn includes(goals: [Goal], text: Version) -> Bool {
  any goal in goals { goal.text == text }
}

pub spec fn includes_whole(goals: [Goal], text: Version) -> Bool {
  any goal in goals { goal.text == text and not goal.is_cut }
}

// The text's terms can be met without anything that's ruled out, if what's unknown turns out to
// suit.
pub spec fn is_attainable(rules: Clearance, goal: Goal) -> Bool {
  opaque

  if not has_setback(rules, goal.text.work) { return true }
  work = rules.corpus.works.get(goal.text.work) else return true
  terms = work.terms else return true
  any licenses: List<Text> {
    terms.is_met_by(licenses)
      and every name in licenses { terms.mentions(name) and could_suit(rules, goal, name) }
  }
}

// All that the license lacks may be requested. One that isn't in the table may turn out to suit.
pub spec fn could_suit(rules: Clearance, goal: Goal, name: Str) -> Bool {
  id = goal.text.work
  license = rules.corpus.licenses.get(name) else return true
  if rules.corpus.is_untraceable(id) { return rules.suits(id, license, goal.changes()) }
  every answer in rules.corpus.answers_about(id) {
    if rules.heeds(answer, name, :refused) {
      (every use in answer.permissions {
        not rules.needs(use, goal.changes()) or rules.permits(id, license, use)
      })
        and every obligation in answer.waivers {
          not license.obligations.has(obligation) or rules.settles(id, license, obligation)
        }
    }
  }
}

// An untraceable work's unknown terms are out of reach, since nobody may ask about them.
pub spec fn is_within_reach(rules: Clearance, goals: [Goal]) -> Bool {
  is_outcome(rules.corpus, goals) and every goal in goals {
    is_attainable(rules, goal) and not is_lost(rules.corpus, goal.text.work)
  }
}

pub spec fn is_lost(corpus: Corpus, id: Str) -> Bool {
  corpus.is_untraceable(id) and not has_known_terms(corpus, id)
}

// This outcome has only texts that the document leads to. No outcome within reach keeps a text that
// this one excludes or removes, or keeps one whole that this one cuts.
pub spec fn is_best(rules: Clearance, root: Version, goals: [Goal]) -> Bool {
  opaque

  is_outcome(rules.corpus, goals)
    and is_rooted(rules.corpus, root, goals.map(goal => goal.text))
    and every other: List<Goal> {
      if is_within_reach(rules, other) {
        (includes(goals, root) or not includes(other, root)) and every goal in goals {
          not (goal.is_cut and includes_whole(other, goal.text)) and every inner: Version {
            if holds(rules.corpus, goal.text, inner) {
              includes(goals, inner) or not includes(other, inner)
            }
          }
        }
      }
    }
}

// Nothing in the corpus limits what this edition may request.
pub spec fn has_no_setbacks(rules: Clearance) -> Bool {
  every id: Text { not has_setback(rules, id) }
}

// Returns the texts that the best outcome keeps, nearest first, or none of them if it's exclusion.
// Unknown terms are taken to suit, except those of the works that are given up.
pub fn best_outcome(found: Survey, given_up: Set<Text>) -> List<Goal> {
  proved require every id in given_up { is_lost(found.rules.corpus, id) }
  claim is_best(found.rules, found.root, result)
  claim if has_no_setbacks(found.rules) { includes_whole(result, found.root) }

  rules = found.rules
  hopeless = found.unfit.filter(text => is_hopeless(rules, Goal { text, is_cut: false }, given_up))
  if hopeless.is_empty() { return found.texts.map(text => Goal { text, is_cut: false }) }

  // These follow the same rules as a survey's.
  links = contents.links_from(rules.corpus, found.texts)
  tainted = contents.leading_to(hopeless, links)
  stuck = tainted.keys().filter(text => is_hopeless(rules, Goal { text, is_cut: true }, given_up))
  barred = contents.leading_to(stuck, links.filter(link => link.is_translation(rules.corpus)))
  if barred.has(found.root) { return [] }

  contents.everything_in(rules.corpus, found.root, skipped: barred)
    .map(text => Goal { text, is_cut: tainted.has(text) })
}

fn is_hopeless(rules: Clearance, goal: Goal, given_up: Set<Text>) -> Bool {
  given_up.has(goal.text.work) or not can_attain(rules, goal)
}

fn can_attain(rules: Clearance, goal: Goal) -> Bool {
  claim result == is_attainable(rules, goal)

  if not has_setback(rules, goal.text.work) { return true }
  terms = rules.corpus.works[goal.text.work].terms else return true
  terms.choose(terms.names().filter(name => may_come_to_suit(rules, goal, name))) is not none
}

// Whether anything limits what may be requested about a work.
pub fn has_setback(rules: Clearance, id: Str) -> Bool {
  rules.corpus.is_untraceable(id)
    or rules.corpus.answers_about(id).any(answer => rules.heeds(answer, answer.license, :refused))
}

fn may_come_to_suit(rules: Clearance, goal: Goal, name: Str) -> Bool {
  claim result == could_suit(rules, goal, name)

  license = rules.corpus.licenses.get(name) else return true
  not rules.is_ruled_out(goal.text.work, rules.gap(goal.text.work, license, goal.changes()))
}
