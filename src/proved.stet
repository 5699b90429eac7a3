// The harm that a decision must never do, worded from a reader's side and not from the rules'.
import ./admission { Removal, decide, names }
import ./catalog { Edition }
import ./clearance { Clearance, has_known_terms }
import ./contents { Version, translates }
import ./corpus { Corpus }
import ./survey { Retained, is_lawful, keeps }

// A reader who starts at the document can get to each of these texts from the one before it,
// because it's the original or a passage that the curators weren't told to remove.
spec fn is_left_in(corpus: Corpus, document: Str, removals: [Removal], route: [Version]) -> Bool {
  every at, text in route {
    if at == 0 {
      text == Version { work: document }
    } else {
      translates(corpus, route[at - 1], text)
        or any excerpt in contents.excerpts(corpus, route[at - 1]) {
          route[at - 1].quoted_in(excerpt) == text
            and not names(removals, route[at - 1], excerpt.passage)
        }
    }
  }
}

// The work's terms are met by licenses that each permit all that the edition does with it.
spec fn permits_uses(corpus: Corpus, edition: Edition, id: Str, licenses: [Text]) -> Bool {
  corpus.works.get(id) is some(work)
    and work.terms is some(terms)
    and terms.is_met_by(licenses)
    and every name in licenses {
      corpus.licenses.get(name) is some(license)
        and every use in edition.uses { license.permits.has(use) }
    }
}

// Curators who do as a decision says never publish a text whose terms are unknown or forbid it.
pub proof fn nothing_forbidden_is_published(
  corpus: Corpus,
  edition: Edition,
  document: Text,
  route: [Version],
) {
  claim if decide(corpus, edition, document) returns decision {
    if decision.verdict is not :exclude(_)
        and is_left_in(corpus, document, decision.verdict.removals(), route) {
      every text in route {
        has_known_terms(corpus, text.work) and any kept in decision.retained {
          kept.text == text and permits_uses(corpus, edition, text.work, kept.licenses)
        }
      }
    }
  }

  if decide(corpus, edition, document) returns decision {
    removals = decision.verdict.removals()
    if decision.verdict is not :exclude(_) and is_left_in(corpus, document, removals, route) {
      what_is_left_is_retained(
        Clearance { corpus, edition },
        document,
        decision.retained,
        removals,
        route,
      )
      prove every kept in decision.retained {
        has_known_terms(corpus, kept.text.work)
          and permits_uses(corpus, edition, kept.text.work, kept.licenses)
      }
    }
  }
}

proof fn what_is_left_is_retained(
  rules: Clearance,
  document: Str,
  retained: [Retained],
  removals: [Removal],
  route: [Version],
) {
  require is_left_in(rules.corpus, document, removals, route)
  require is_lawful(rules, retained), keeps(retained, Version { work: document })
  require every kept in retained {
    every excerpt in contents.excerpts(rules.corpus, kept.text) {
      keeps(retained, kept.text.quoted_in(excerpt)) or names(removals, kept.text, excerpt.passage)
    }
  }

  claim every text in route { keeps(retained, text) }
  decreases route.size

  if route.size > 0 {
    what_is_left_is_retained(rules, document, retained, removals, route[..route.size - 1])
  }
}
