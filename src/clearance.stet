// Whether one work's own terms suit an edition, leaving aside the works that it contains.
import ./catalog { Answer, Edition, License, Outcome }
import ./corpus { Corpus }
import ./terms { Terms, more_is_enough, only_named_matter }

pub data Clearance { corpus: read Corpus, edition: read Edition }

// What would be done to a work, on top of the edition's own uses.
pub data Changes { is_translated: Bool = false, is_cut: Bool = false }

// What keeps a license from suiting an edition.
pub data Gap { license: Text, missing_permissions: List<Text>, unmet_obligations: List<Text> }

pub fn Gap.size(self) -> Int { @missing_permissions.size + @unmet_obligations.size }

// Whether the answer names any of these permissions, or waives any of these obligations.
fn Gap.is_named_in(self, answer: Answer) -> Bool {
  @missing_permissions.any(use => answer.permissions.has(use))
    or @unmet_obligations.any(obligation => answer.waivers.has(obligation))
}

// The work is listed, it states its terms, and each license that they name is in the table.
pub spec fn has_known_terms(corpus: Corpus, id: Str) -> Bool {
  corpus.works.get(id) is some(work) and work.terms is some(terms) and every name: Text {
    if terms.mentions(name) { corpus.licenses.has(name) }
  }
}

// The answer is about this license, applies in this edition, and has this outcome.
pub fn Clearance.heeds(self, answer: Answer, license: Str, outcome: Outcome) -> Bool {
  answer.license == license and answer.outcome == outcome and answer.applies_in(@edition)
}

// The license permits this use of the work, by itself or by a grant.
pub spec fn Clearance.permits(self, id: Str, license: License, use: Str) -> Bool {
  license.permits.has(use) or any answer in @corpus.answers_about(id) {
    @heeds(answer, license.name, :granted) and answer.permissions.has(use)
  }
}

// The edition meets this obligation, or a grant waives it for the work.
pub spec fn Clearance.settles(self, id: Str, license: License, obligation: Str) -> Bool {
  @edition.accepts.has(obligation) or any answer in @corpus.answers_about(id) {
    @heeds(answer, license.name, :granted) and answer.waivers.has(obligation)
  }
}

pub spec fn Clearance.suits(self, id: Str, license: License, changes: Changes) -> Bool {
  (every use in @edition.uses { @permits(id, license, use) })
    and (not changes.is_translated
      or every use in @corpus.to_translate { @permits(id, license, use) })
    and (not changes.is_cut or every use in @corpus.to_cut { @permits(id, license, use) })
    and every obligation in license.obligations { @settles(id, license, obligation) }
}

// These licenses meet the work's terms, and every one of them suits the edition.
pub spec fn Clearance.clears(self, id: Str, changes: Changes, licenses: [Text]) -> Bool {
  has_known_terms(@corpus, id)
    and @corpus.works.get(id) is some(work)
    and work.terms is some(terms)
    and terms.is_met_by(licenses)
    and every name in licenses {
      terms.mentions(name)
        and @corpus.licenses.get(name) is some(license)
        and @suits(id, license, changes)
    }
}

// The names of all the licenses in the table that suit the edition, for this work.
pub spec fn Clearance.suitable(self, id: Str, changes: Changes) -> [Text] {
  @corpus.licenses.keys().filter(name => {
    @corpus.licenses.get(name) is some(license) and @suits(id, license, changes)
  })
}

// These are exactly the licenses that come of taking the first suitable alternative of each OR.
pub spec fn Clearance.is_first_choice(self, id: Str, changes: Changes, licenses: [Text]) -> Bool {
  opaque

  @corpus.works.get(id) is some(work) and work.terms is some(terms) and every name: Text {
    licenses.has(name) == terms.prefers(@suitable(id, changes), name)
  }
}

pub fn known_terms(corpus: Corpus, id: Str) -> read Terms? {
  claim (result is not none) == has_known_terms(corpus, id)
  claim if result is some(terms) { corpus.works.get(id) is some(work) and work.terms == terms }

  work = try corpus.works.get(id)
  terms = try work.terms
  if terms.names().all(name => corpus.licenses.has(name)) { terms } else { none }
}

pub spec fn Clearance.needs(self, use: Str, changes: Changes) -> Bool {
  @edition.uses.has(use)
    or changes.is_translated and @corpus.to_translate.has(use)
    or changes.is_cut and @corpus.to_cut.has(use)
}

// The gap lists all that the license lacks for this work, counting grants, and nothing else.
pub spec fn Clearance.is_gap(self, gap: Gap, id: Str, license: License, changes: Changes) -> Bool {
  gap.license == license.name and every word: Text {
    gap.missing_permissions.has(word) == (@needs(word, changes) and not @permits(id, license, word))
      and gap.unmet_obligations.has(word)
        == (license.obligations.has(word) and not @settles(id, license, word))
  }
}

pub fn Clearance.gap(self, id: Str, license: License, changes: Changes) -> Gap {
  claim @is_gap(result, id, license, changes)
  claim (result.missing_permissions.is_empty() and result.unmet_obligations.is_empty())
    == @suits(id, license, changes)

  var gap = @gap_without_grants(license, changes)
  spec own = gap
  answers = @corpus.answers_about(id)
  for at, answer in answers {
    invariant every use: Text {
      gap.missing_permissions.has(use)
        == (own.missing_permissions.has(use) and not any done in answers[..at] {
          @heeds(done, license.name, :granted) and done.permissions.has(use)
        })
    }

    invariant every obligation: Text {
      gap.unmet_obligations.has(obligation)
        == (own.unmet_obligations.has(obligation) and not any done in answers[..at] {
          @heeds(done, license.name, :granted) and done.waivers.has(obligation)
        })
    }

    if not @heeds(answer, license.name, :granted) { continue }
    gap.missing_permissions.retain(use => not answer.permissions.has(use))
    gap.unmet_obligations.retain(obligation => not answer.waivers.has(obligation))
  }

  proof closed_gap_suits(self, gap, id, license, changes)
  gap
}

proof fn closed_gap_suits(rules: Clearance, gap: Gap, id: Str, license: License, changes: Changes) {
  require rules.is_gap(gap, id, license, changes)
  claim (gap.missing_permissions.is_empty() and gap.unmet_obligations.is_empty())
    == rules.suits(id, license, changes)

  prove if gap.missing_permissions.first() is some(use) {
    rules.needs(use, changes) and not rules.permits(id, license, use)
  }
}

// Whether any part of this can't be requested, because the work's owner can't be found or has
// refused it for this edition.
pub fn Clearance.is_ruled_out(self, id: Str, gap: Gap) -> Bool {
  if @corpus.is_untraceable(id) { return gap.size() > 0 }
  @corpus.answers_about(id)
    .any(answer => @heeds(answer, gap.license, :refused) and gap.is_named_in(answer))
}

fn Clearance.gap_without_grants(self, license: License, changes: Changes) -> Gap {
  claim result.license == license.name and every word: Text {
    result.missing_permissions.has(word)
        == (@needs(word, changes) and not license.permits.has(word))
      and result.unmet_obligations.has(word)
        == (license.obligations.has(word) and not @edition.accepts.has(word))
  }

  var missing = without(@edition.uses, license.permits)
  if changes.is_translated {
    missing = without(missing + @corpus.to_translate, license.permits)
  }

  if changes.is_cut { missing = without(missing + @corpus.to_cut, license.permits) }
  Gap {
    license: license.name,
    missing_permissions: missing,
    unmet_obligations: without(license.obligations, @edition.accepts),
  }
}

// Returns the words that aren't among the others, each once.
fn without(words: [Text], others: [Text]) -> List<Text> {
  claim every word: Text {
    result.has(word) == (words.has(word) and not others.has(word))
  }

  claim result.is_empty() == every word in words { others.has(word) }

  var left = List<Text>()
  for word in words {
    if not others.has(word) { left.push_unique(word) }
  }

  left
}

// Returns the licenses under which the edition can publish a work, or none if there aren't any.
pub fn Clearance.licenses_for(self, id: Str, changes: Changes) -> List<Text>? {
  claim if result is some(licenses) { @clears(id, changes, licenses) }
  claim if result is some(licenses) { @is_first_choice(id, changes, licenses) }
  claim if result is none {
    every licenses: List<Text> { not @clears(id, changes, licenses) }
  }

  terms = try known_terms(@corpus, id)
  usable = terms.names().filter(name => @gap(id, @corpus.licenses[name], changes).size() == 0)
  prove every licenses: List<Text> {
    if @clears(id, changes, licenses) { terms.is_met_by(usable) }
  } by {
    more_is_enough(terms, licenses, usable)
  }

  proof only_named_matter(terms, usable, @suitable(id, changes))
  terms.choose(usable)
}

// The answer grants something that the work needs, and that this license lacks by itself.
pub spec fn Clearance.supplies(self, answer: Answer, name: Str, changes: Changes) -> Bool {
  @heeds(answer, name, :granted)
    and @corpus.licenses.get(name) is some(license)
    and ((any use in answer.permissions { @needs(use, changes) and not license.permits.has(use) })
      or any obligation in answer.waivers {
        license.obligations.has(obligation) and not @edition.accepts.has(obligation)
      })
}

// These are the refs of just the grants that the work relies on, under these licenses.
pub spec fn Clearance.relies_on(
  self,
  refs: [Text],
  id: Str,
  changes: Changes,
  licenses: [Text],
) -> Bool {
  opaque

  every ref: Text {
    refs.has(ref) == any answer in @corpus.answers_about(id) {
      answer.ref == ref and any name in licenses { @supplies(answer, name, changes) }
    }
  }
}

// Returns each of those refs once, in the order that the grants are listed.
pub fn Clearance.grants_for(self, id: Str, changes: Changes, licenses: [Text]) -> List<Text> {
  claim @relies_on(result, id, changes, licenses)

  needed = @corpus.answers_about(id).filter(answer => @is_needed(answer, changes, licenses))
  prove every answer in @corpus.answers_about(id) {
    needed.has(answer) == any name in licenses { @supplies(answer, name, changes) }
  }

  refs = Set.of(needed.map(answer => answer.ref)).keys()
  prove every answer in needed { refs.has(answer.ref) }
  refs
}

// Whether the answer's work relies on it, under these licenses.
pub fn Clearance.is_needed(self, answer: Answer, changes: Changes, licenses: [Text]) -> Bool {
  claim result == any name in licenses { @supplies(answer, name, changes) }

  licenses.has(answer.license)
    and @heeds(answer, answer.license, :granted)
    and @gap_without_grants(@corpus.licenses[answer.license], changes).is_named_in(answer)
}
