// A slow, plain model of a review, which uses the library's types and calls none of its code.
// Requests are tried out by granting them. The tests that use it are in compared.tests.
import ./admission { Decision, Removal }
import ./catalog { Answer, Catalog, Edition, Entry, Excerpt, License, Outcome }
import ./clearance { Gap }
import ./contents { Version }
import ./requests { Ask, Request }
import ./review { Petition }
import ./samples
import ./survey { Reason, Retained }

// A work's id, and whether it's translated.
pub type Part = (Text, Bool)

pub data Model { given: Catalog, edition: Edition }

fn Model.entry(self, part: Part) -> Entry? {
  (@given.documents + @given.other_works).first_where(entry => entry.id == part.0)
}

pub fn Model.license(self, name: Str) -> License? {
  @given.licenses.first_where(license => license.name == name)
}

pub fn words_of(terms: Str) -> List<Text> {
  terms.replace("(", "( ").replace(")", " )").words().map(word => "{word}")
}

// Multiplies the terms out. Each option is a list of licenses, and the preferred ones come first.
fn options_in(words: [Text]) -> List<List<Text>> {
  if outside_parentheses(words, "OR") is some(at) {
    return options_in(words[..at]) + options_in(words[at + 1..])
  }

  if outside_parentheses(words, "AND") is some(at) {
    rights = options_in(words[at + 1..])
    return options_in(words[..at])
      .flat_map(left => rights.map(right => Set.of(left + right).keys()))
  }

  if words.size == 1 { [[words[0]]] } else { options_in(words[1..words.size - 1]) }
}

fn outside_parentheses(words: [Text], wanted: Str) -> Int? {
  var depth = 0
  for at, word in words {
    if word == wanted and depth == 0 { return at }
    if word == "(" { depth += 1 }
    if word == ")" { depth -= 1 }
  }

  none
}

// Returns none if the terms are unknown.
pub fn Model.options(self, part: Part) -> List<List<Text>>? {
  words = words_of(try (try @entry(part)).terms)
  if words.is_empty() { return none }
  options = options_in(words)
  if options.any(option => option.any(name => @license(name) is none)) { none } else { options }
}

// The answers about a part's work that apply in this edition.
pub fn Model.answers(self, part: Part, outcome: Outcome) -> List<Answer> {
  @given.answers.filter(answer => {
    editions = answer.editions else [@edition.name]
    answer.work == part.0 and answer.outcome == outcome and editions.has(@edition.name)
  })
}

// What it would take to publish a part under this license, if there were no grants.
fn Model.lacks(self, name: Str, part: Part, is_cut: Bool) -> List<Text> {
  license = @license(name) else panic("the terms are known")
  var needed = Set.of(@edition.uses)
  if part.1 { needed.extend(@given.to_translate) }
  if is_cut { needed.extend(@given.to_cut) }
  points(
    name,
    needed.keys().filter(use => not license.permits.has(use)),
    license.obligations.filter(obligation => not @edition.accepts.has(obligation)),
  )
}

pub fn points(license: Str, permissions: [Text], waivers: [Text]) -> List<Text> {
  permissions.map(word => "{license} permit {word}") + waivers.map(word => "{license} waive {word}")
}

pub fn points_of(answer: Answer) -> List<Text> {
  points(answer.license, answer.permissions, answer.waivers)
}

// The permissions and waivers that it would still take.
pub fn Model.missing(self, name: Str, part: Part, is_cut: Bool) -> List<Text> {
  granted = @answers(part, :granted).flat_map(points_of)
  @lacks(name, part, is_cut).filter(point => not granted.has(point))
}

fn Model.shortfall(self, name: Str, part: Part, is_cut: Bool) -> Int {
  @missing(name, part, is_cut).size
}

fn Model.choice(self, part: Part, is_cut: Bool) -> List<Text>? {
  options = try @options(part)
  options.first_where(option => option.all(name => @shortfall(name, part, is_cut) == 0))
}

// `around` has the parts that we're already inside, so that mutual quotation comes to an end.
pub fn Model.is_whole(self, part: Part, around: [Part] = []) -> Bool {
  if around.has(part) { return true }
  @choice(part, is_cut: false) is not none
    and @inside(part).all(inner => @is_whole(inner, around + [part]))
}

fn Model.can_stay(self, part: Part) -> Bool {
  entry = @entry(part) else return false
  if @choice(part, is_cut: not @is_whole(part)) is none { return false }
  if entry.translation_of is some(original) { @can_stay((original, true)) } else { true }
}

// The part, then its original, then that one's, and so on.
fn Model.lineage(self, part: Part) -> List<Part> {
  entry = @entry(part) else return [part]
  original = entry.translation_of else return [part]
  [part] + @lineage((original, true))
}

// Terms that couldn't suit even a whole text are named before a ban on cutting.
fn Model.reason(self, part: Part) -> Reason {
  for each in @lineage(part) {
    if @options(each) is none {
      return Reason { work: each.0, is_translated: each.1, problem: :unknown_terms }
    }

    if @choice(each, is_cut: false) is none {
      return Reason { work: each.0, is_translated: each.1, problem: :unsuitable_terms }
    }
  }

  for each in @lineage(part) {
    if @choice(each, is_cut: not @is_whole(each)) is none {
      return Reason { work: each.0, is_translated: each.1, problem: :cannot_be_cut }
    }
  }

  panic("it can stay")
}

// Every excerpt that's listed on a translation counts as in translation, with all that it holds.
fn quoted_part(part: Part, entry: Entry, excerpt: Excerpt) -> Part {
  if entry.translation_of is none { (excerpt.from, part.1) } else { (excerpt.from, true) }
}

fn Model.inside(self, part: Part) -> List<Part> {
  entry = @entry(part) else return []
  quoted: List<Part> = entry.excerpts.map(excerpt => quoted_part(part, entry, excerpt))
  if entry.translation_of is some(original) { [(original, true)] + quoted } else { quoted }
}

// The parts that are published, a level at a time.
fn Model.kept(self, root: Part) -> List<Part> {
  var kept = Set<Part>(), level: List<Part> = [root]
  while not level.is_empty() {
    level = level.filter(part => @can_stay(part) and kept.add(part)).flat_map(part => @inside(part))
  }

  kept.keys()
}

pub fn version(part: Part) -> Version { Version { work: part.0, is_translated: part.1 } }
fn spelling(source: Str) -> Text { source.words().list().join(" ") }

// The grants that a published text relies on.
fn Model.grants(self, part: Part, is_cut: Bool, licenses: [Text]) -> List<Answer> {
  lacking = licenses.flat_map(name => @lacks(name, part, is_cut))
  @answers(part, :granted).filter(answer => points_of(answer).any(point => lacking.has(point)))
}

pub fn Model.attributions(self, retained: [Retained]) -> List<Text> {
  var sources = List<Text>(), relied_on = List<(Text, Answer)>()
  for kept in retained {
    part: Part = (kept.text.work, kept.text.is_translated)
    entry = @entry(part) else panic("it can stay")
    grants = @grants(part, kept.is_cut, kept.licenses)
    relied_on.append(grants.map(grant => (spelling(entry.source), grant)))
    if @given.licenses.any(license => license.needs_attribution and kept.licenses.has(license.name))
        or grants.any(grant => grant.acknowledgment is not none) {
      sources.push_unique(spelling(entry.source))
    }
  }

  sources.map(source => {
    var owed = List<Text>()
    for answer in @given.answers {
      if relied_on.has((source, answer)) and answer.acknowledgment is some(words) {
        owed.push_unique(spelling(words))
      }
    }

    if owed.is_empty() { source } else { source + " (" + owed.join("; ") + ")" }
  })
}

// All of a decision but its requests.
pub fn Model.decision(self, document: Str) -> Decision {
  root: Part = (document, false)
  var retained = List<Retained>(), removals = List<Removal>()
  for part in @kept(root) {
    entry = @entry(part) else panic("it can stay")
    is_cut = not @is_whole(part)
    licenses = @choice(part, is_cut) else panic("it can stay")
    var grants = List<Text>()
    for answer in @grants(part, is_cut, licenses) { grants.push_unique(answer.ref) }
    retained.push(Retained { text: version(part), is_cut, licenses, grants })

    for excerpt in entry.excerpts {
      quoted = quoted_part(part, entry, excerpt)
      if @can_stay(quoted) { continue }
      removals.push(Removal {
        passage: excerpt.passage,
        within: version(part),
        quoted: version(quoted),
        reason: @reason(quoted),
      })
    }
  }

  Decision {
    document,
    verdict: if @is_whole(root) {
      :admit
    } else if @can_stay(root) {
      :admit_without(removals)
    } else {
      :exclude(@reason(root))
    },
    retained,
    attributions: @attributions(retained),
    requests: [],
  }
}

// Grants each of the documents' requests by itself, and sees who then has something that they asked
// for. Two requests are one if granting them comes to the same. A tie keeps their order.
pub fn Model.petitions(self, decisions: [Decision]) -> List<Petition> {
  var outcomes = List<Catalog>(), petitions = List<Petition>()
  for request in decisions.flat_map(decision => decision.requests) {
    granted = @granting([request])
    if outcomes.has(granted.given) { continue }
    outcomes.push(granted.given)
    helped = decisions.filter(decision => decision.requests.any(each => granted.gives(each)))
    petitions.push(Petition {
      request,
      source: @entry((request.work, false)).map(entry => spelling(entry.source)),
      documents: helped.map(decision => decision.document),
    })
  }

  var ranked = List<Petition>()
  for count in reverse 1..=decisions.size {
    ranked.append(petitions.filter(petition => petition.documents.size == count))
  }

  ranked
}

// Splits each request into requests for a single permission or waiver.
pub fn smallest_pieces(requests: [Request]) -> List<Request> {
  requests.flat_map(request => {
    :exception(gap) = request.ask else return [request]
    gaps = gap.missing_permissions.map(word => Gap {
      ..gap,
      missing_permissions: [word],
      unmet_obligations: [],
    })
      + gap.unmet_obligations.map(word => Gap {
        ..gap,
        missing_permissions: [],
        unmet_obligations: [word],
      })

    gaps.map(piece => Request { work: request.work, ask: :exception(piece) })
  })
}

// Gives each work a private copy of the licenses that it names, and amends those as requested.
// A new row in the table is for every work. Whatever was unknown turns out to allow everything, and
// nothing else changes.
pub fn Model.granting(self, requests: [Request]) -> Model {
  everything = @edition.uses + @given.to_translate + @given.to_cut
  free = License { name: "FREE", permits: everything, needs_attribution: false }

  // No terms name the old rows any more, but the answers may need their words.
  var licenses = @given.licenses + [free], entries = @given.documents + @given.other_works
  for edit entry in entries {
    words = words_of(entry.terms else "")
    for license in @given.licenses.filter(license => words.has(license.name)) {
      licenses.push(License { ..license, name: "{license.name}-{entry.id}" })
    }

    entry.terms =
      words.map(word => if @license(word) is none { word } else { "{word}-{entry.id}" }).join(" ")
  }

  for request in requests {
    match request.ask {
      :listing => entries.push(samples.work(request.work, "FREE"))
      :terms => for edit entry in entries {
        if entry.id == request.work and entry.terms == "" { entry.terms = "FREE" }
      }
      :license_entry(name) => licenses.push_unique(License { ..free, name })
      :exception(gap) => for edit license in licenses {
        if license.name == "{gap.license}-{request.work}" {
          license.permits.extend(gap.missing_permissions.sorted())
          license.obligations.retain(obligation => not gap.unmet_obligations.has(obligation))
        }
      }
    }
  }

  answers =
    @given.answers.map(answer => Answer { ..answer, license: "{answer.license}-{answer.work}" })
  given = Catalog { ..@given, licenses, documents: entries, other_works: [], answers }
  Model { given, edition: @edition }
}

// Whether a model that came from `granting` has all that this request asks for.
fn Model.gives(self, request: Request) -> Bool {
  entry = @entry((request.work, false)) else return false
  match request.ask {
    :listing => true
    :terms => entry.terms != ""
    :license_entry(name) => @license(name) is not none
    :exception(gap) => {
      license = @license("{gap.license}-{request.work}") else panic("the work names it")
      gap.missing_permissions.all(word => license.permits.has(word))
        and not gap.unmet_obligations.any(word => license.obligations.has(word))
    }
  }
}

// The parts that are published, and whether each is whole.
pub fn Model.outcome(self, document: Str) -> List<(Part, Bool)> {
  @kept((document, false)).map(part => (part, @is_whole(part)))
}

// Whether a request for a single permission or waiver, or for something unknown, may be made.
pub fn Model.may_request(self, piece: Request) -> Bool {
  if @entry((piece.work, false)) is some(entry) and entry.untraceable { return false }
  :exception(gap) = piece.ask else return true
  refused = @answers((piece.work, false), :refused).flat_map(points_of)
  not points(gap.license, gap.missing_permissions, gap.unmet_obligations)
    .any(point => refused.has(point))
}

// All that may still be requested, about any work, whether it would help or not.
fn Model.all_requests(self) -> List<Request> {
  var requests = List<Request>()
  for entry in @given.documents + @given.other_works {
    for part in @inside((entry.id, false)) {
      if @entry(part) is none {
        requests.push_unique(Request { work: part.0, ask: :listing })
      }
    }

    words = words_of(entry.terms else "")
    if words.is_empty() { requests.push(Request { work: entry.id, ask: :terms }) }
    for name in words.filter(word => word is not "AND" | "OR" | "(" | ")") {
      ask: Ask = if @license(name) is some(license) {
        missing_permissions = @edition.uses + @given.to_translate + @given.to_cut
        :exception(Gap {
          license: name,
          missing_permissions,
          unmet_obligations: license.obligations,
        })
      } else {
        :license_entry(name)
      }

      requests.push_unique(Request { work: entry.id, ask })
    }
  }

  smallest_pieces(requests).filter(piece => @may_request(piece))
}

// A row in the table helps every work, but it can only be requested for one that would be kept. So
// this tries each set of rows, and takes the largest that can all be requested.
pub fn Model.best_outcome(self, document: Str) -> List<(Part, Bool)> {
  all = @all_requests()
  var choices: List<List<Ask>> = [[]]
  for row in Set.of(all.map(each => each.ask).filter(ask => ask is :license_entry(_))) {
    choices.append(choices.map(rows => rows + [row]))
  }

  for rows in choices.sorted_by(rows => -rows.size) {
    granted = all.filter(each => each.ask is not :license_entry(_) or rows.has(each.ask))
    outcome = @granting(granted).outcome(document)
    if rows.all(ask => outcome.any(((part, _)) => all.has(Request { work: part.0, ask }))) {
      return outcome
    }
  }

  panic("it can do without any rows")
}
