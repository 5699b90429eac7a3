// The harm that a decision must never do, worded from a reader's side and not from the rules'.
// The promises come first, and then the words that they use. Their lemmas are in proofs/promises.
import ./admission { Removal, decide, names }
import ./answers { acknowledge_whole_letters }
import ./attribution { is_list_for, owes_acknowledgment }
import ./catalog { Answer, Catalog, Edition, Entry, License }
import ./clearance { Clearance }
import ./contents { Version, translates }
import ./corpus { Corpus }
import ./portion { keeps }
import ./requests { Request, may_request }
import ./spelling { standard_spelling }
import ./survey { Retained, cites_its_grants, is_cleared, is_lawful, portions }
import ./terms

part proofs/promises

// No excerpt or original that the curators listed is published unjudged, or against their table.
// Only a grant that names the work, the license and the edition makes an exception.
pub proof fn the_catalog_is_obeyed(
  given: Catalog,
  edition: Edition,
  document: Text,
  route: [Version],
) {
  claim if Corpus(given) returns corpus {
    if decide(corpus, edition, document) returns decision {
      if decision.verdict is not :exclude(_)
          and is_listed_route(given, document, decision.verdict.removals(), route) {
        every text in route {
          any kept in decision.retained {
            kept.text == text and catalog_allows(given, edition, kept)
          }
        }
      }
    }
  }

  what_is_left_is_allowed(given, edition, document, route)
  listed_route_is_left_in(given, document, route)
}

// Whatever a reader finds inside a translation, however deep, is there under licenses or grants
// that allow translating it.
pub proof fn nothing_is_translated_without_leave(
  given: Catalog,
  edition: Edition,
  document: Text,
  route: [Version],
) {
  claim if Corpus(given) returns corpus {
    if decide(corpus, edition, document) returns decision {
      if decision.verdict is not :exclude(_)
          and is_left_in(corpus, document, decision.verdict.removals(), route) {
        every at, text in route {
          not has_a_translation(given, route[..at]) or any kept in decision.retained {
            kept.text == text.in_translation() and catalog_allows(given, edition, kept)
          }
        }
      }
    }
  }

  what_is_left_is_allowed(given, edition, document, route)
  translation_reaches_inward(given, document, route)
}

// Curators are never told to ask again for what was refused, or to find an owner they gave up on.
pub proof fn no_letter_is_wasted(given: Catalog, edition: Edition, document: Text) {
  claim if Corpus(given) returns corpus {
    if decide(corpus, edition, document) returns decision {
      every request in decision.requests { is_welcome(given, edition, request) }
    }
  }

  allowed_requests_are_welcome(given, edition)
}

// An owner who made an exception finds their words in the list, on a line that starts with the
// text's source. `decide` and `of_edition` both claim `is_list_for`, so this holds of their lists.
pub proof fn no_owner_goes_unacknowledged(
  given: Catalog,
  rules: Clearance,
  retained: [Retained],
  lines: [Text],
  kept: Retained,
  answer: Answer,
  words: Text,
) {
  require rules.corpus.is_read_from(given), is_list_for(rules, retained, lines)
  require retained.has(kept), rules.corpus.works.has(kept.text.work)
  require given.answers.has(answer), makes_an_exception(given, rules.edition, answer, kept)
  require answer.acknowledgment is some(written)
    and standard_spelling(written) returns _
    and standard_spelling(written) == words
  claim any line in lines {
    line.starts_with(rules.corpus.works[kept.text.work].source) and line.contains(words)
  }

  source = rules.corpus.works[kept.text.work].source
  prove owes_acknowledgment(rules, kept, source, words)
}

// A text that cites a letter is never credited bare if the letter has an acknowledgment for its
// work. `decide` claims `cites_its_grants` of each text, so this too holds of both kinds of list.
pub proof fn no_letter_is_cited_without_acknowledgment(
  given: Catalog,
  rules: Clearance,
  retained: [Retained],
  lines: [Text],
  kept: Retained,
  ref: Text,
) {
  require rules.corpus.is_read_from(given), acknowledge_whole_letters(given.answers)
  require is_list_for(rules, retained, lines), cites_its_grants(rules, kept)
  require retained.has(kept), rules.corpus.works.has(kept.text.work)
  require kept.grants.has(ref),
    any answer in given.answers { asks_for_acknowledgment(answer, ref, kept) }
  claim any answer in given.answers {
    asks_for_acknowledgment(answer, ref, kept)
      and carries_acknowledgment(lines, rules.corpus.works[kept.text.work].source, answer)
  }

  cited_letter_makes_an_exception(given, rules, kept, ref)
  exceptions_are_acknowledged(given, rules, retained, lines, kept)
}

// The functions below state the catalog's rules afresh. Where they look like the library's code,
// that's deliberate. Never merge the two, since one slip would then change both.

// A reader who starts at the document can get to each of these texts from the one before it,
// because the curators list it as the original, or as a passage that they weren't told to remove.
spec fn is_listed_route(
  given: Catalog,
  document: Str,
  removals: [Removal],
  route: [Version],
) -> Bool {
  every at, text in route {
    if at == 0 {
      text == Version { work: document }
    } else {
      any entry in given.documents + given.other_works {
        leaves_in(entry, removals, route[at - 1], text)
      }
    }
  }
}

// Whether the entry says that `outer` holds `inner`, as its original or in a passage that stays.
spec fn leaves_in(entry: Entry, removals: [Removal], outer: Version, inner: Version) -> Bool {
  is_translated = outer.is_translated or entry.translation_of is not none
  entry.id == outer.work
    and (inner.is_translated and entry.translation_of is some(id) and id == inner.work
      or inner.is_translated == is_translated and any excerpt in entry.excerpts {
        excerpt.from == inner.work and not names(removals, outer, excerpt.passage)
      })
}

// The same as `is_listed_route`, but it follows the corpus that was read from the catalog.
spec fn is_left_in(corpus: Corpus, document: Str, removals: [Removal], route: [Version]) -> Bool {
  every at, text in route {
    if at == 0 {
      text == Version { work: document }
    } else {
      translates(corpus, route[at - 1], text)
        or any excerpt in contents.excerpts(corpus, route[at - 1]) {
          route[at - 1].quoted_in(corpus, excerpt) == text
            and not names(removals, route[at - 1], excerpt.passage)
        }
    }
  }
}

// The curators list one of these texts as a translation.
spec fn has_a_translation(given: Catalog, texts: [Version]) -> Bool {
  any text in texts {
    any entry in given.documents + given.other_works {
      entry.id == text.work and entry.translation_of is not none
    }
  }
}

// The text has an entry whose terms are known, and are met by rows that allow what's done to it.
spec fn catalog_allows(given: Catalog, edition: Edition, kept: Retained) -> Bool {
  opaque

  (any entry in given.documents + given.other_works {
    entry.id == kept.text.work
      and entry.terms is some(written)
      and not terms.are_unstated(written)
      and terms.parse(written) returns stated
      and stated.is_met_by(kept.licenses)
      and every name: Text {
        if stated.mentions(name) {
          any row in given.licenses { row.name == name }
        }
      }
  })
    and every name in kept.licenses {
      any row in given.licenses { row.name == name and row_allows(given, edition, row, kept) }
    }
}

spec fn row_allows(given: Catalog, edition: Edition, row: License, kept: Retained) -> Bool {
  (every use: Text {
    if edition.uses.has(use)
        or kept.text.is_translated and given.to_translate.has(use)
        or kept.is_cut and given.to_cut.has(use) {
      row.permits.has(use) or any answer in given.answers {
        is_grant_for(answer, edition, row, kept) and answer.permissions.has(use)
      }
    }
  })
    and every obligation in row.obligations {
      edition.accepts.has(obligation) or any answer in given.answers {
        is_grant_for(answer, edition, row, kept) and answer.waivers.has(obligation)
      }
    }
}

// The answer is a yes, and names this work, this license, and either this edition or no edition.
spec fn is_grant_for(answer: Answer, edition: Edition, row: License, kept: Retained) -> Bool {
  answer.outcome is :granted
    and answer.work == kept.text.work
    and answer.license == row.name
    and (answer.editions is not some(named) or named.has(edition.name))
}

spec fn is_welcome(given: Catalog, edition: Edition, request: Request) -> Bool {
  (every answer in given.answers { not repeats(request, edition, answer) })
    and every entry in given.documents + given.other_works {
      not (entry.untraceable and entry.id == request.work)
    }
}

// The request asks for a permission or a waiver that this answer refused for this edition.
spec fn repeats(request: Request, edition: Edition, answer: Answer) -> Bool {
  answer.outcome is :refused
    and answer.work == request.work
    and (answer.editions is not some(named) or named.has(edition.name))
    and request.ask is :exception(gap)
    and answer.license == gap.license
    and ((any word in answer.permissions { gap.missing_permissions.has(word) })
      or any word in answer.waivers { gap.unmet_obligations.has(word) })
}

// The answer lets the edition do something with the text that one of its licenses wouldn't.
spec fn makes_an_exception(
  given: Catalog,
  edition: Edition,
  answer: Answer,
  kept: Retained,
) -> Bool {
  any row in given.licenses {
    kept.licenses.has(row.name)
      and is_grant_for(answer, edition, row, kept)
      and ((any use in answer.permissions {
        not row.permits.has(use)
          and (edition.uses.has(use)
            or kept.text.is_translated and given.to_translate.has(use)
            or kept.is_cut and given.to_cut.has(use))
      })
        or any waived in answer.waivers {
          row.obligations.has(waived) and not edition.accepts.has(waived)
        })
  }
}

// The answer is a part of this letter that grants something for the text, and has an
// acknowledgment.
spec fn asks_for_acknowledgment(answer: Answer, ref: Str, kept: Retained) -> Bool {
  answer.ref == ref
    and answer.work == kept.text.work
    and answer.outcome is :granted
    and answer.acknowledgment is not none
}

spec fn carries_acknowledgment(lines: [Text], source: Str, answer: Answer) -> Bool {
  answer.acknowledgment is some(written)
    and standard_spelling(written) returns _
    and any line in lines {
      line.starts_with(source) and line.contains(standard_spelling(written))
    }
}
