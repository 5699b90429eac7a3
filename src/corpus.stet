// A catalog that has been checked and indexed.
import graph
import ./answers { Fault }
import ./catalog { Answer, Catalog, Edition, Entry, License }
import ./spelling { standard_spelling }
import ./terms { Terms }
import ./work { Work, has_distinct_passages }

pub type Corpus {
  pub readonly licenses: Map<Text, License>,
  pub readonly to_translate: List<Text>,
  pub readonly to_cut: List<Text>,
  pub readonly editions: List<Edition>,
  pub readonly documents: List<Text>,
  pub readonly works: Map<Text, Work>,
  pub readonly answers: Map<Text, List<Answer>>,                  // by work
  pub readonly acknowledgments: Map<Text, List<Acknowledgment>>,  // by work
}
  claim every name, license in @licenses { license.name == name }

  // A removal names a passage, so two with one name could take a credited text out along with it.
  claim every _, work in @works { has_distinct_passages(work) }

// The words that a grant asks for, in their standard spelling, and where it is among the answers.
pub data Acknowledgment { grant: Answer, words: Text, position: Int }

pub type Invalid =
  | bad_license_name(Text)
  | repeated_license(Text)
  | repeated_edition(Text)
  | repeated_work(Text)
  | repeated_passage(work: Text, passage: Text)
  | bad_terms(work: Text, reason: Text)
  | translation_cycle(List<Text>)
  | bad_answers(List<Fault>)

Invalid is Shown {
  fn text(self) -> Text {
    match self {
      :bad_license_name(name) =>
        "terms couldn't refer to a license called \"{name}\": use letters, digits and . + - _"
      :repeated_license(name) => "the license \"{name}\" is listed twice"
      :repeated_edition(name) => "the edition \"{name}\" is listed twice"
      :repeated_work(id) => "the work \"{id}\" is listed twice"
      :repeated_passage(work, passage) => "\"{work}\" has two passages called \"{passage}\""
      :bad_terms(work, reason) => "the terms of \"{work}\" can't be read: {reason}"
      :translation_cycle(works) => "a work can't be a translation of itself: {works.join(", ")}"
      :bad_answers(faults) => faults.map(fault => fault.text()).join("; ")
    }
  }
}

// The corpus has all that the catalog says, and nothing more.
pub spec fn Corpus.is_read_from(self, given: Catalog) -> Bool {
  has_licenses(@licenses, given.licenses)
    and has_works(@works, given.documents + given.other_works)
    and @to_translate == given.to_translate
    and @to_cut == given.to_cut
    and @editions == given.editions
    and @documents == given.documents.map(entry => entry.id)
    and has_answers(@answers, given.answers)
    and has_acknowledgments(@acknowledgments, given.answers)
}

pub spec fn has_answers(by_work: Map<Text, List<Answer>>, listed: [Answer]) -> Bool {
  (every answer in listed {
    by_work.get(answer.work) is some(group) and group.has(answer)
  })
    and every id, group in by_work {
      every answer in group { answer.work == id and listed.has(answer) }
    }
}

pub spec fn has_acknowledgments(
  by_work: Map<Text, List<Acknowledgment>>,
  listed: [Answer],
) -> Bool {
  opaque

  (every answer in listed {
    answer.acknowledgment is none
      or by_work.get(answer.work) is some(group) and any asked in group { asked.grant == answer }
  })
    and every id, group in by_work {
      every asked in group { asked.grant.work == id and asked.is_read_from(listed) }
    }
}

pub spec fn Acknowledgment.is_read_from(self, listed: [Answer]) -> Bool {
  listed.get(@position) == @grant
    and @grant.acknowledgment is some(written)
    and (standard_spelling(written) returns _ and @words == standard_spelling(written))
}

pub spec fn has_licenses(licenses: Map<Text, License>, listed: [License]) -> Bool {
  (every license in listed { licenses.get(license.name) == license })
    and every name, license in licenses { license.name == name and listed.has(license) }
}

pub spec fn has_works(works: Map<Text, Work>, entries: [Entry]) -> Bool {
  (every entry in entries {
    works.get(entry.id) is some(work) and work.is_read_from(entry)
  })
    and every id, _ in works {
      any entry in entries { entry.id == id }
    }
}

pub fn Corpus.new(given: Catalog) -> Corpus fails Invalid {
  claim if succeeds { result.is_read_from(given) }
  claim if succeeds { answers.use_known_words(given) }
  claim if succeeds { answers.acknowledge_whole_letters(given.answers) }

  licenses = index_licenses(given.licenses)
  works = index_works(given.documents + given.other_works)
  if first_repeat(given.editions.map(edition => edition.name)) is some(name) {
    fail :repeated_edition(name)
  }

  if translation_cycle(works) is some(cycle) { fail :translation_cycle(cycle) }
  faults = answers.faults_in(given, licenses, works)
  if faults.size > 0 { fail :bad_answers(faults) }

  Corpus {
    licenses,
    to_translate: given.to_translate,
    to_cut: given.to_cut,
    editions: given.editions,
    documents: given.documents.map(entry => entry.id),
    works,
    answers: given.answers.group_by(answer => answer.work),
    acknowledgments: index_acknowledgments(given.answers),
  }
}

// Returns the answers about a work, in the catalog's order.
pub fn Corpus.answers_about(self, id: Str) -> [Answer] {
  group = @answers.get(id) else return []
  group
}

pub fn Corpus.acknowledgments_for(self, id: Str) -> [Acknowledgment] {
  group = @acknowledgments.get(id) else return []
  group
}

pub fn Corpus.is_untraceable(self, id: Str) -> Bool {
  @works.get(id) is some(work) and work.is_untraceable
}

fn index_licenses(listed: [License]) -> Map<Text, License> fails Invalid {
  claim if succeeds { has_licenses(result, listed) }

  var licenses = Map<Text, License>()
  for license in listed {
    if not terms.is_license_name(license.name) { fail :bad_license_name(license.name) }
    if licenses.put(license.name, license) is not none { fail :repeated_license(license.name) }
  }

  licenses
}

fn index_works(entries: [Entry]) -> Map<Text, Work> fails Invalid {
  claim if succeeds { has_works(result, entries) }
  claim if succeeds {
    every _, work in result { has_distinct_passages(work) }
  }

  var works = Map<Text, Work>()
  for entry in entries {
    if works.put(entry.id, read_work(entry)) is not none { fail :repeated_work(entry.id) }
  }

  works
}

fn index_acknowledgments(listed: [Answer]) -> Map<Text, List<Acknowledgment>> {
  claim has_acknowledgments(result, listed)

  var found = List<Acknowledgment>()
  for position, grant in listed {
    invariant every asked in found { asked.is_read_from(listed) }
    invariant every done in listed[..position] {
      done.acknowledgment is none or any asked in found { asked.grant == done }
    }

    written = grant.acknowledgment else continue
    found.push(Acknowledgment { grant, words: standard_spelling(written), position })
  }

  found.group_by(asked => asked.grant.work)
}

fn read_work(entry: Entry) -> Work fails Invalid {
  claim if succeeds { result.is_read_from(entry) and has_distinct_passages(result) }

  if first_repeat(entry.excerpts.map(excerpt => excerpt.passage)) is some(passage) {
    fail :repeated_passage(entry.id, passage)
  }

  Work {
    source: standard_spelling(entry.source),
    terms: read_terms(entry),
    translation_of: entry.translation_of,
    excerpts: entry.excerpts,
    is_untraceable: entry.untraceable,
  }
}

fn read_terms(entry: Entry) -> Terms? fails Invalid {
  text = try entry.terms
  if terms.are_unstated(text) { return none }
  terms.parse(text) catch e { fail :bad_terms(entry.id, e.message) }
}

fn first_repeat(names: [Text]) -> Text? {
  claim (result is none) == every at, name in names { not names[..at].has(name) }

  var seen = Set<Text>()
  for at, name in names {
    invariant every other: Text { seen.has(other) == names[..at].has(other) }

    if not seen.add(name) { return name }
  }

  none
}

// Works may quote each other, but every translation has to lead back to an original.
fn translation_cycle(works: Map<Text, Work>) -> List<Text>? {
  edges: List<(Text, Text)> = works.filter_map((id, work) => (id, try work.translation_of))
  match graph.dependency_order(works.keys(), edges) {
    :sorted(_) => none
    :cycle(cycle) => cycle
  }
}
