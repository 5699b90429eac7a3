// Checks the owners' answers against the rest of the catalog, and against each other.
import ./catalog { Answer, Catalog, Edition, License, Outcome }
import ./spelling
import ./work { Work }

pub data Fault { ref: Text, flaw: Flaw }

pub type Flaw =
  | unlisted_work(Text)
  | unlisted_edition(Text)
  | no_editions
  | unlisted_license(Text)
  | license_not_in_terms(work: Text, license: Text)
  | about_nothing
  | acknowledged_refusal
  | blank_acknowledgment
  | contradicts(ref: Text, word: Text, edition: Text)
  | unknown_permission(Text)
  | unknown_obligation(Text)
  | missing_acknowledgment(work: Text)

pub fn Fault.text(self) -> Text {
  flaw = match @flaw {
    :unlisted_work(id) => "names the work \"{id}\", which isn't listed"
    :unlisted_edition(name) => "names the edition \"{name}\", which isn't listed"
    :no_editions => "has an empty list of editions"
    :unlisted_license(name) => "names the license \"{name}\", which isn't in the table"
    :license_not_in_terms(id, name) =>
      "names the license \"{name}\", which isn't in the terms of \"{id}\""
    :about_nothing => "has neither a permission nor a waiver"
    :acknowledged_refusal => "is a refusal, so it can't have an acknowledgment"
    :blank_acknowledgment => "has a blank acknowledgment"
    :contradicts(other, word, edition) =>
      "contradicts \"{other}\" about \"{word}\" in the edition \"{edition}\""
    :unknown_permission(word) =>
      "names the permission \"{word}\", which nothing in the catalog permits or needs"
    :unknown_obligation(word) => "names the obligation \"{word}\", which no license has"
    :missing_acknowledgment(id) => "has an acknowledgment on only some of its grants about \"{id}\""
  }

  "the answer \"{@ref}\" {flaw}"
}

// If one of a letter's grants about a work has an acknowledgment, they all have.
pub spec fn acknowledge_whole_letters(answers: [Answer]) -> Bool {
  every answer in answers {
    answer.outcome is :refused or answer.acknowledgment is not none or every other in answers {
      not (other.ref == answer.ref and other.work == answer.work and other.outcome is :granted)
        or other.acknowledgment is none
    }
  }
}

spec fn mentions_permission(given: Catalog, word: Str) -> Bool {
  (any license in given.licenses { license.permits.has(word) })
    or (any edition in given.editions { edition.uses.has(word) })
    or given.to_translate.has(word)
    or given.to_cut.has(word)
}

spec fn mentions_obligation(given: Catalog, word: Str) -> Bool {
  any license in given.licenses { license.obligations.has(word) }
}

// No answer names a permission or an obligation that the rest of the catalog never mentions.
pub spec fn use_known_words(given: Catalog) -> Bool {
  every answer in given.answers {
    (every word in answer.permissions { mentions_permission(given, word) })
      and every word in answer.waivers { mentions_obligation(given, word) }
  }
}

// Returns the first flaw of each answer that has one.
pub fn faults_in(
  given: Catalog,
  licenses: Map<Text, License>,
  works: Map<Text, Work>,
) -> List<Fault> {
  claim if result.is_empty() {
    use_known_words(given) and acknowledge_whole_letters(given.answers)
  }

  var first_refs = Map<(Point, Outcome), Text>()
  for answer in given.answers {
    for point in points_of(answer, given.editions) {
      _ = first_refs.get_or_insert((point, answer.outcome), answer.ref)
    }
  }

  known = vocabulary_of(given)
  acknowledged = acknowledged_letters(given.answers)
  given.answers.filter_map(answer => {
    flaw = own_flaw(answer, given.editions, licenses, works)
      else contradiction(answer, given.editions, first_refs)
      else unknown_word(answer, known)
      else missing_acknowledgment(answer, acknowledged)
    Fault { ref: answer.ref, flaw: try flaw }
  })
}

fn own_flaw(
  answer: Answer,
  editions: [Edition],
  licenses: Map<Text, License>,
  works: Map<Text, Work>,
) -> Flaw? {
  work = works.get(answer.work) else return :unlisted_work(answer.work)
  if answer.editions is some(named) {
    if named.is_empty() { return :no_editions }
    for name in named {
      if not editions.any(edition => edition.name == name) { return :unlisted_edition(name) }
    }
  }

  if not licenses.has(answer.license) { return :unlisted_license(answer.license) }
  if not (work.terms is some(terms) and terms.names().has(answer.license)) {
    return :license_not_in_terms(answer.work, answer.license)
  }

  if answer.permissions.is_empty() and answer.waivers.is_empty() { return :about_nothing }

  words = try answer.acknowledgment
  if answer.outcome is :refused { return :acknowledged_refusal }
  if spelling.is_visible(words) { none } else { :blank_acknowledgment }
}

// One thing that an answer grants or refuses, in one edition.
data Point { work: Text, license: Text, edition: Text, word: Text, is_waiver: Bool }

fn points_of(answer: Answer, editions: [Edition]) -> List<Point> {
  words = answer.permissions.map(word => (word, false)) + answer.waivers.map(word => (word, true))
  editions.filter(edition => answer.applies_in(edition)).flat_map(edition => {
    words.map(((word, is_waiver)) => Point {
      work: answer.work,
      license: answer.license,
      edition: edition.name,
      word,
      is_waiver,
    })
  })
}

fn contradiction(
  answer: Answer,
  editions: [Edition],
  first_refs: Map<(Point, Outcome), Text>,
) -> Flaw? {
  opposite: Outcome = if answer.outcome is :granted { :refused } else { :granted }
  for point in points_of(answer, editions) {
    if first_refs.get((point, opposite)) is some(other) {
      return :contradicts(other, point.word, point.edition)
    }
  }

  none
}

// The words that an answer may use. Any other is taken for a slip, which would leave it unheeded.
data Vocabulary { permissions: Set<Text>, obligations: Set<Text> }

fn vocabulary_of(given: Catalog) -> Vocabulary {
  claim every word in result.permissions { mentions_permission(given, word) }
  claim every word in result.obligations { mentions_obligation(given, word) }

  permits = given.licenses.flat_map(license => license.permits)
  uses = given.editions.flat_map(edition => edition.uses)
  Vocabulary {
    permissions: Set.of(permits + uses + given.to_translate + given.to_cut),
    obligations: Set.of(given.licenses.flat_map(license => license.obligations)),
  }
}

fn unknown_word(answer: Answer, known: Vocabulary) -> Flaw? {
  for word in answer.permissions {
    if not known.permissions.has(word) { return :unknown_permission(word) }
  }

  for word in answer.waivers {
    if not known.obligations.has(word) { return :unknown_obligation(word) }
  }

  none
}

// All that one letter says about one work. A text's line cites it as a whole.
data Letter { ref: Text, work: Text }

fn letter_of(answer: Answer) -> Letter { Letter { ref: answer.ref, work: answer.work } }

fn acknowledged_letters(answers: [Answer]) -> Set<Letter> {
  claim every answer in answers {
    answer.outcome is :refused or answer.acknowledgment is none or result.has(letter_of(answer))
  }

  var letters = Set<Letter>()
  for answer in answers {
    if answer.outcome is :granted and answer.acknowledgment is not none {
      letters.add(letter_of(answer))
    }
  }

  letters
}

fn missing_acknowledgment(answer: Answer, acknowledged: Set<Letter>) -> Flaw? {
  if answer.outcome is :refused or answer.acknowledgment is not none { return none }
  if acknowledged.has(letter_of(answer)) { :missing_acknowledgment(answer.work) } else { none }
}
