// Small random catalogs, in which the table, the editions, the terms, the links and the answers
// all vary. They use few words, so that those often overlap.
import random { Rng }
import ./admission
import ./catalog { Answer, Catalog, Edition, Entry, Excerpt, License }
import ./corpus { Corpus }
import ./review

const permissions: List<Text> = ["share", "sell", "adapt", "abridge"]
const obligations: List<Text> = ["share-alike", "register"]
const license_names: List<Text> = ["K", "L", "M", "N", "P"]
const ids: List<Text> = ["a", "b", "c", "d", "e", "f"]
const sources: List<Text> = ["Ann", "Bo Lee", " Bo  Lee", "Cy", "Di", "Ed"]
const edition_names: List<Text> = ["first", "second"]
const refs: List<Text> = ["R1", "R2", "R3", "R4"]
const acknowledgments: List<Text> = ["with thanks", " with  thanks", "by consent", "for Flo"]
const between_words = ascii_set(" ()")

// Some things are too rare in an ordinary catalog for a test to count on meeting them.
pub type Kind =
  | ordinary
  | missing_a_license  // K isn't in the table, so works often share a missing license
  | leaning_on_grants  // licenses permit little, every answer is a yes, and documents share sources

// Each seed gives many catalogs, so a test can try more of them than it's given seeds.
pub fn any_catalog(seed: u64, number: Int, kind: Kind = :ordinary) -> Catalog {
  var rng = random.stream(seed, number)
  var entries = List<Entry>()
  for at in 0..ids.size { entries.push(any_entry(edit rng, at)) }
  rng.shuffle(edit entries)
  has_asked = rng.chance(0.7)
  for edit entry in entries { entry.untraceable = has_asked and rng.chance(0.15) }

  listed = license_names.filter(name => kind is not :missing_a_license or name != "K")
  var given = Catalog {
    licenses: listed.map(name => any_license(edit rng, name, kind)),
    to_translate: some_of(edit rng, permissions, 0.35),
    to_cut: some_of(edit rng, permissions, 0.35),
    editions: edition_names.map(name => any_edition(edit rng, name)),
    documents: entries[..4],
    other_works: entries[4..],
  }

  if kind is :leaning_on_grants {
    for at, edit entry in given.documents { entry.source = sources[at % 2] }
  }

  for _ in 0..if has_asked { rng.below(30) } else { 0 } {
    if any_answer(edit rng, given, kind) is some(answer) { given.answers.push(answer) }
  }

  given
}

fn any_license(edit rng: Rng, name: Str, kind: Kind) -> License {
  permits = some_of(edit rng, permissions, 0.8)
  License {
    name,
    permits: if kind is :leaning_on_grants { permits.first_items(1) } else { permits },
    needs_attribution: rng.chance(0.7),
    obligations: some_of(edit rng, obligations, 0.15),
  }
}

fn any_edition(edit rng: Rng, name: Str) -> Edition {
  Edition {
    name,
    uses: [one_of(edit rng, permissions)] + some_of(edit rng, permissions, 0.15),
    accepts: some_of(edit rng, obligations, 0.5),
  }
}

// Returns an answer that the catalog can take, or none if what it draws would make that invalid.
fn any_answer(edit rng: Rng, given: Catalog, kind: Kind) -> Answer? {
  entries = given.documents + given.other_works
  entry = entries[rng.below(entries.size)]
  words = (try entry.terms).split_in(between_words).list()
  named = given.licenses.map(license => license.name).filter(name => words.has(name))
  if named.is_empty() { return none }

  var answer = Answer {
    ref: one_of(edit rng, refs),
    work: entry.id,
    license: one_of(edit rng, named),
    outcome: if kind is :leaning_on_grants or rng.chance(0.4) { :granted } else { :refused },
    permissions: some_of(edit rng, permissions_in(given), 0.4),
    waivers: some_of(edit rng, obligations_in(given), 0.3),
    editions: if rng.chance(0.3) { [one_of(edit rng, edition_names)] } else { none },
  }

  if answer.permissions.is_empty() and answer.waivers.is_empty() { return none }
  if given.answers.any(other => contradict(answer, other)) { return none }
  if answer.outcome is :refused { return answer }

  // A letter's first grant about a work settles whether they all have an acknowledgment.
  first = given.answers.first_where(other => {
    (other.ref, other.work, other.outcome) == (answer.ref, answer.work, answer.outcome)
  })

  chance = if kind is :leaning_on_grants { 0.9 } else { 0.7 }
  is_acknowledged = first.map(grant => grant.acknowledgment is not none) else rng.chance(chance)
  if is_acknowledged { answer.acknowledgment = one_of(edit rng, acknowledgments) }
  answer
}

fn permissions_in(given: Catalog) -> List<Text> {
  permissions.filter(word => {
    given.licenses.any(license => license.permits.has(word))
      or given.editions.any(edition => edition.uses.has(word))
      or (given.to_translate + given.to_cut).has(word)
  })
}

fn obligations_in(given: Catalog) -> List<Text> {
  obligations.filter(word => given.licenses.any(license => license.obligations.has(word)))
}

fn contradict(one: Answer, other: Answer) -> Bool {
  (one.work, one.license) == (other.work, other.license)
    and one.outcome != other.outcome
    and (one.editions is none or other.editions is none or one.editions == other.editions)
    and (one.permissions.any(word => other.permissions.has(word))
      or one.waivers.any(word => other.waivers.has(word)))
}

fn any_entry(edit rng: Rng, at: Int) -> Entry {
  var entry = Entry { id: ids[at], source: one_of(edit rng, sources) }
  entry.terms = match rng.below(40) {
    0 => none
    1 => " "
    else => any_terms(edit rng, rng.between(1, 6))
  }

  // A catalog with a circle of translations is refused, so a work only translates a later one.
  if rng.chance(0.3) { entry.translation_of = any_work(edit rng, ids[at + 1..]) }
  for n in 0..rng.below(3) {
    entry.excerpts.push(Excerpt { passage: "p{n}", from: any_work(edit rng, ids) })
  }

  entry
}

fn any_work(edit rng: Rng, listed: [Text]) -> Text {
  if listed.is_empty() or rng.chance(0.05) { "unlisted" } else { one_of(edit rng, listed) }
}

// Returns terms with this many names. X and Y aren't in the table.
fn any_terms(edit rng: Rng, size: Int) -> Text {
  if size == 1 {
    if rng.chance(0.03) { return one_of(edit rng, ["X", "Y"]) }
    return one_of(edit rng, license_names)
  }

  left_size = rng.between(1, size - 1)
  left = any_terms(edit rng, left_size)
  right = any_terms(edit rng, size - left_size)
  if rng.chance(0.5) { return "{left} AND {right}" }
  if rng.chance(0.7) { "({left} OR {right})" } else { "{left} OR {right}" }
}

fn one_of(edit rng: Rng, words: [Text]) -> Text { words[rng.below(words.size)] }

fn some_of(edit rng: Rng, words: [Text], chance: F64) -> List<Text> {
  words.filter(_ => rng.chance(chance))
}

// Bits of a report, and what else could make a name hard to pick out of a line.
const oddities: List<Text> = [
  "", "", "  ", "\t", "\n", "\"", "\\", ":", ",", ": admit", ", ", " (in translation)", " under K",
  " from ", ", since ", " and waive ", " by grant ", "é",
]

// The same catalog, with oddities around each id, passage, ref, permission and obligation.
pub fn with_odd_names(take given: Catalog, seed: u64) -> Catalog {
  var renamed = given
  for edit license in renamed.licenses {
    license.permits = odd_names(license.permits, seed)
    license.obligations = odd_names(license.obligations, seed)
  }

  for edit edition in renamed.editions {
    edition.uses = odd_names(edition.uses, seed)
    edition.accepts = odd_names(edition.accepts, seed)
  }

  for edit answer in renamed.answers {
    answer.ref = odd_name(answer.ref, seed)
    answer.work = odd_name(answer.work, seed)
    answer.permissions = odd_names(answer.permissions, seed)
    answer.waivers = odd_names(answer.waivers, seed)
  }

  Catalog {
    ..renamed,
    to_translate: odd_names(renamed.to_translate, seed),
    to_cut: odd_names(renamed.to_cut, seed),
    documents: renamed.documents.map(entry => odd_entry(entry, seed)),
    other_works: renamed.other_works.map(entry => odd_entry(entry, seed)),
  }
}

fn odd_entry(entry: Entry, seed: u64) -> Entry {
  Entry {
    ..entry,
    id: odd_name(entry.id, seed),
    translation_of: if entry.translation_of is some(id) { odd_name(id, seed) } else { none },
    excerpts: entry.excerpts.map(excerpt => Excerpt {
      passage: odd_name(excerpt.passage, seed),
      from: odd_name(excerpt.from, seed),
    }),
  }
}

fn odd_names(names: [Text], seed: u64) -> List<Text> { names.map(name => odd_name(name, seed)) }

// A name comes out the same wherever it's used.
fn odd_name(name: Str, seed: u64) -> Text {
  var rng = random.stream(seed, name.bytes.sum(byte => Int(byte)))
  before = one_of(edit rng, oddities)
  before + name + one_of(edit rng, oddities)
}

// The tests that use these catalogs would show little if nearly every document ended the same way.
test "each verdict, and each reason for one, is common" {
  var counts = Map<Text, Int>()
  for number in 0..250 {
    corpus = Corpus(any_catalog(1, number))
    for decision in review.of_edition(corpus, corpus.editions[0]).decisions {
      counts.increment(match decision.verdict {
        :admit => "admit"
        :admit_without(_) => "admit_without"
        :exclude(reason) => reason.problem.name
      })
    }
  }

  expect counts.size == 5
  for _, count in counts { expect count >= 20 }
}

test "grants are often relied on, and refusals often change the requests" {
  var relying = 0, redirected = 0, silenced = 0
  for number in 0..250 {
    given = any_catalog(1, number)
    corpus = Corpus(given)
    unrefused = Corpus(Catalog {
      ..given,
      answers: given.answers.filter(answer => answer.outcome is :granted),
    })

    for id in corpus.documents {
      decision = admission.decide(corpus, corpus.editions[0], id)
      if decision.retained.any(kept => kept.grants.size > 0) { relying += 1 }
      if decision.requests == admission.decide(unrefused, corpus.editions[0], id).requests {
        continue
      }

      if decision.requests.is_empty() { silenced += 1 } else { redirected += 1 }
    }
  }

  expect relying >= 20 and redirected >= 20 and silenced >= 20
}

test "acknowledgments are often owed, and an edition often has to merge a source's credits" {
  var acknowledging = 0, merging = 0
  for number in 0..500 {
    corpus = Corpus(any_catalog(1, number, :leaning_on_grants))
    reviewed = review.of_edition(corpus, corpus.editions[0])
    if reviewed.attributions.any(line => line.contains("(")) { acknowledging += 1 }
    lines = reviewed.decisions.flat_map(decision => decision.attributions)
    if lines.any(line => not reviewed.attributions.has(line)) { merging += 1 }
  }

  expect acknowledging >= 100 and merging >= 20
}
