// Why the promises in proved.stet follow from what `Corpus` and `decide` claim.
part of proved

// Whatever a reader can still get to is retained, under licenses that the catalog allows.
proof fn what_is_left_is_allowed(
  given: Catalog,
  edition: Edition,
  document: Text,
  route: [Version],
) {
  claim if Corpus(given) returns corpus {
    if decide(corpus, edition, document) returns decision {
      if decision.verdict is not :exclude(_)
          and is_left_in(corpus, document, decision.verdict.removals(), route) {
        every text in route {
          any kept in decision.retained {
            kept.text == text and catalog_allows(given, edition, kept)
          }
        }
      }
    }
  }

  if Corpus(given) returns corpus {
    if decide(corpus, edition, document) returns decision {
      rules = Clearance { corpus, edition }
      removals = decision.verdict.removals()
      if decision.verdict is not :exclude(_) and is_left_in(corpus, document, removals, route) {
        what_is_left_is_retained(rules, document, decision.retained, removals, route)
        prove every kept in decision.retained { catalog_allows(given, edition, kept) } by {
          cleared_is_allowed(given, rules, kept)
        }
      }
    }
  }
}

proof fn what_is_left_is_retained(
  rules: Clearance,
  document: Str,
  retained: [Retained],
  removals: [Removal],
  route: [Version],
) {
  require is_left_in(rules.corpus, document, removals, route)
  require is_lawful(rules, retained), keeps(portions(retained), Version { work: document })
  require every kept in retained {
    every excerpt in contents.excerpts(rules.corpus, kept.text) {
      keeps(portions(retained), kept.text.quoted_in(rules.corpus, excerpt))
        or names(removals, kept.text, excerpt.passage)
    }
  }

  claim every text in route { keeps(portions(retained), text) }
  decreases route.size

  if route.size > 0 {
    what_is_left_is_retained(rules, document, retained, removals, route[..route.size - 1])
  }
}

proof fn cleared_is_allowed(given: Catalog, rules: Clearance, kept: Retained) {
  require rules.corpus.is_read_from(given), is_cleared(rules, kept)
  claim catalog_allows(given, rules.edition, kept)

  // This step keeps the search short.
  prove every name in kept.licenses {
    row_allows(given, rules.edition, rules.corpus.licenses[name], kept)
  }
}

proof fn listed_route_is_left_in(given: Catalog, document: Str, route: [Version]) {
  claim if Corpus(given) returns corpus {
    every removals: List<Removal> {
      if is_listed_route(given, document, removals, route) {
        is_left_in(corpus, document, removals, route)
      }
    }
  }
}

proof fn translation_reaches_inward(given: Catalog, document: Str, route: [Version]) {
  claim if Corpus(given) returns corpus {
    every removals: List<Removal> {
      if is_left_in(corpus, document, removals, route) {
        every at, text in route {
          text.is_translated or not has_a_translation(given, route[..at])
        }
      }
    }
  }

  decreases route.size

  if route.size > 0 {
    translation_reaches_inward(given, document, route[..route.size - 1])
  }
}

proof fn allowed_requests_are_welcome(given: Catalog, edition: Edition) {
  claim if Corpus(given) returns corpus {
    every request: Request {
      if may_request(Clearance { corpus, edition }, request) { is_welcome(given, edition, request) }
    }
  }
}

proof fn cited_letter_makes_an_exception(
  given: Catalog,
  rules: Clearance,
  kept: Retained,
  ref: Text,
) {
  require rules.corpus.is_read_from(given), cites_its_grants(rules, kept), kept.grants.has(ref)
  claim any answer in given.answers {
    answer.ref == ref and makes_an_exception(given, rules.edition, answer, kept)
  }
}

proof fn exceptions_are_acknowledged(
  given: Catalog,
  rules: Clearance,
  retained: [Retained],
  lines: [Text],
  kept: Retained,
) {
  spec source = rules.corpus.works[kept.text.work].source

  require rules.corpus.is_read_from(given), is_list_for(rules, retained, lines)
  require retained.has(kept), rules.corpus.works.has(kept.text.work)

  claim every answer in given.answers {
    if answer.acknowledgment is not none
        and makes_an_exception(given, rules.edition, answer, kept) {
      carries_acknowledgment(lines, source, answer)
    }
  }

  prove every answer in given.answers {
    if answer.acknowledgment is not none
        and makes_an_exception(given, rules.edition, answer, kept) {
      carries_acknowledgment(lines, source, answer)
    }
  } by {
    if answer.acknowledgment is some(written) and standard_spelling(written) returns words {
      no_owner_goes_unacknowledged(given, rules, retained, lines, kept, answer, words)
    }
  }
}
