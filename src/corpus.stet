// A catalog that has been checked and indexed.
import graph
import unicode
import ./catalog { Catalog, Edition, Entry, Excerpt, License }
import ./terms { Terms }

pub type Corpus {
  pub readonly licenses: Map<Text, License>,
  pub readonly to_translate: List<Text>,
  pub readonly to_cut: List<Text>,
  pub readonly editions: List<Edition>,
  pub readonly documents: List<Text>,
  pub readonly works: Map<Text, Work>,
}

// A work may refer to one that isn't listed, whose terms are then unknown.
pub data Work { source: Text, terms: Terms?, translation_of: Text?, excerpts: List<Excerpt> }

pub type Invalid =
  | bad_license_name(Text)
  | repeated_license(Text)
  | repeated_edition(Text)
  | repeated_work(Text)
  | repeated_passage(work: Text, passage: Text)
  | bad_terms(work: Text, reason: Text)
  | translation_cycle(List<Text>)

Invalid is Shown {
  fn text(self) -> Text {
    match self {
      :bad_license_name(name) =>
        "terms couldn't refer to a license called \"{name}\": use letters, digits and . + - _"
      :repeated_license(name) => "the license \"{name}\" is listed twice"
      :repeated_edition(name) => "the edition \"{name}\" is listed twice"
      :repeated_work(id) => "the work \"{id}\" is listed twice"
      :repeated_passage(work, passage) => "\"{work}\" has two passages called \"{passage}\""
      :bad_terms(work, reason) => "the terms of \"{work}\" can't be read: {reason}"
      :translation_cycle(works) => "a work can't be a translation of itself: {works.join(", ")}"
    }
  }
}

pub fn Corpus.new(given: Catalog) -> Corpus fails Invalid {
  var licenses = Map<Text, License>(), works = Map<Text, Work>()
  for license in given.licenses {
    if not terms.is_license_name(license.name) { fail :bad_license_name(license.name) }
    if licenses.put(license.name, license) is not none { fail :repeated_license(license.name) }
  }

  for entry in given.documents + given.other_works {
    if works.put(entry.id, read_work(entry)) is not none { fail :repeated_work(entry.id) }
  }

  if first_repeat(given.editions.map(edition => edition.name)) is some(name) {
    fail :repeated_edition(name)
  }

  if translation_cycle(works) is some(cycle) { fail :translation_cycle(cycle) }

  Corpus {
    licenses,
    to_translate: given.to_translate,
    to_cut: given.to_cut,
    editions: given.editions,
    documents: given.documents.map(entry => entry.id),
    works,
  }
}

fn read_work(entry: Entry) -> Work fails Invalid {
  if first_repeat(entry.excerpts.map(excerpt => excerpt.passage)) is some(passage) {
    fail :repeated_passage(entry.id, passage)
  }

  Work {
    source: standard_spelling(entry.source),
    terms: read_terms(entry),
    translation_of: entry.translation_of,
    excerpts: entry.excerpts,
  }
}

fn read_terms(entry: Entry) -> Terms? fails Invalid {
  text = try entry.terms
  if text.is_blank() { return none }
  terms.parse(text) catch e { fail :bad_terms(entry.id, e.message) }
}

// Two spellings that differ only in spacing, or in how an accent is encoded, are one source.
fn standard_spelling(source: Str) -> Text { unicode.nfc(unicode.words(source).join(" ")) }

fn first_repeat(names: [Text]) -> Text? {
  var seen = Set<Text>()
  for name in names {
    if not seen.add(name) { return name }
  }

  none
}

// Works may quote each other, but every translation has to lead back to an original.
fn translation_cycle(works: Map<Text, Work>) -> List<Text>? {
  edges: List<(Text, Text)> = works.filter_map((id, work) => (id, try work.translation_of))
  match graph.dependency_order(works.keys(), edges) {
    :sorted(_) => none
    :cycle(cycle) => cycle
  }
}
