// Compares decisions on small generated corpora with a slow, plain model, which calls none of the
// library's code. Requests are tried out by granting them.
import ./admission { Decision, decide }
import ./catalog { Catalog, Edition, Entry, Excerpt, License }
import ./clearance { Gap }
import ./corpus { Corpus }
import ./generated { any_catalog }
import ./requests { Request }
import ./samples { academic, catalog_of, open }

table Id   | source: Str {
  a        | "Ann"
  b        | "Bo"
  c        | "Bo"
  d        | "Di"
  unlisted | ""
}

// Each work's terms are alternatives, each of which combines some licenses.
table Offer      | alternatives: Str {
  by             | "BY"
  zero           | "ZERO"
  share_alike    | "SA"
  noncommercial  | "NC"
  no_derivatives | "ND"
  uncut          | "UNCUT"
  nd_or_zero     | "ND OR ZERO"
  nc_or_nd       | "NC OR ND"
  combined       | "ZERO AND UNCUT"
  mixed          | "SA AND NC OR CLOSED OR ND AND SA"
  partly_unknown | "BY OR Mystery"
  unstated       | ""
}

data Sketch { offer: Offer, translates: Id?, quotes: [Id?; 2] }

fn catalog_from(sketches: [Sketch; 4]) -> Catalog {
  var entries = List<Entry>()
  for at, sketch in sketches {
    id = Id.all[at]
    entries.push(Entry {
      id: id.name,
      source: id.source,
      terms: sketch.offer.alternatives,
      // A catalog with a circle of translations is refused, so a work only translates a later one.
      translation_of: if sketch.translates is some(original) and Int(original) > at {
        original.name
      } else {
        none
      },
      excerpts: [0, 1].filter_map(n => Excerpt {
        passage: "p{n}",
        from: (try sketch.quotes[n]).name,
      }),
    })
  }

  catalog_of(entries)
}

// A work's id, and whether it's translated.
type Part = (Text, Bool)

data Model { given: Catalog, edition: Edition }

fn Model.entry(self, part: Part) -> Entry? {
  (@given.documents + @given.other_works).first_where(entry => entry.id == part.0)
}

fn Model.license(self, name: Str) -> License? {
  @given.licenses.first_where(license => license.name == name)
}

fn words_of(terms: Str) -> List<Text> {
  terms.replace("(", "( ").replace(")", " )").words().map(word => "{word}")
}

// Multiplies the terms out. Each option is a list of licenses, and the preferred ones come first.
fn options_in(words: [Text]) -> List<List<Text>> {
  if outside_parentheses(words, "OR") is some(at) {
    return options_in(words[..at]) + options_in(words[at + 1..])
  }

  if outside_parentheses(words, "AND") is some(at) {
    rights = options_in(words[at + 1..])
    return options_in(words[..at])
      .flat_map(left => rights.map(right => Set.of(left + right).keys()))
  }

  if words.size == 1 { [[words[0]]] } else { options_in(words[1..words.size - 1]) }
}

fn outside_parentheses(words: [Text], wanted: Str) -> Int? {
  var depth = 0
  for at, word in words {
    if word == wanted and depth == 0 { return at }
    if word == "(" { depth += 1 }
    if word == ")" { depth -= 1 }
  }

  none
}

// Returns none if the terms are unknown.
fn Model.options(self, part: Part) -> List<List<Text>>? {
  words = words_of(try (try @entry(part)).terms)
  if words.is_empty() { return none }
  options = options_in(words)
  if options.any(option => option.any(name => @license(name) is none)) { none } else { options }
}

// Counts the permissions and waivers that it would take to publish a part under this license.
fn Model.shortfall(self, name: Str, part: Part, is_cut: Bool) -> Int {
  license = @license(name) else panic("the terms are known")
  var needed = Set.of(@edition.uses)
  if part.1 { needed.extend(@given.to_translate) }
  if is_cut { needed.extend(@given.to_cut) }
  needed.count(use => not license.permits.has(use))
    + license.obligations.count(obligation => not @edition.accepts.has(obligation))
}

fn Model.choice(self, part: Part, is_cut: Bool) -> List<Text>? {
  options = try @options(part)
  options.first_where(option => option.all(name => @shortfall(name, part, is_cut) == 0))
}

// `around` has the parts that we're already inside, so that mutual quotation comes to an end.
fn Model.is_whole(self, part: Part, around: [Part] = []) -> Bool {
  if around.has(part) { return true }
  entry = @entry(part) else return false
  @choice(part, is_cut: false) is not none
    and (entry.translation_of is not some(original) or @is_whole((original, true), around + [part]))
    and entry.excerpts.all(excerpt => @is_whole((excerpt.from, part.1), around + [part]))
}

fn Model.can_stay(self, part: Part) -> Bool {
  entry = @entry(part) else return false
  if @choice(part, is_cut: not @is_whole(part)) is none { return false }
  if entry.translation_of is some(original) { @can_stay((original, true)) } else { true }
}

data Outcome {
  kept: Map<Part, List<Text>> = Map(),
  removed: Set<(Part, Text)> = Set(),
  credited: Set<Text> = Set(),
}

fn Model.publish(self, part: Part, edit outcome: Outcome) {
  if outcome.kept.has(part) { return }
  entry = @entry(part) else panic("it can stay")
  licenses = @choice(part, is_cut: not @is_whole(part)) else panic("it can stay")
  outcome.kept[part] = licenses
  if @given.licenses.any(license => license.needs_attribution and licenses.has(license.name)) {
    outcome.credited.add(entry.source.words().list().join(" "))
  }

  if entry.translation_of is some(original) { @publish((original, true), edit outcome) }
  for excerpt in entry.excerpts {
    quoted: Part = (excerpt.from, part.1)
    if @can_stay(quoted) {
      @publish(quoted, edit outcome)
    } else {
      outcome.removed.add((part, excerpt.passage))
    }
  }
}

fn expect_decisions(model: Model) {
  for entry in model.given.documents {
    root: Part = (entry.id, false)
    var expected = Outcome {}
    if model.can_stay(root) { model.publish(root, edit expected) }

    decision = decide(Corpus(model.given), model.edition, entry.id)
    removals = decision.verdict.removals()
    expect (decision.verdict is :admit) == model.is_whole(root)
    expect (decision.verdict is :exclude(_)) == not model.can_stay(root)
    expect Outcome {
      kept: Map.of(
        decision.retained,
        kept => ((kept.text.work, kept.text.is_translated), kept.licenses),
      ),
      removed: Set.of(
        removals.map(
          removal => ((removal.within.work, removal.within.is_translated), removal.passage)
        )
      ),
      credited: Set.of(decision.attributions),
    } == expected

    expect decision.retained.size == expected.kept.size and removals.size == expected.removed.size
    expect decision.attributions.size == expected.credited.size
  }
}

test "a decision matches the model" (sketches: [Sketch; 4], is_open: Bool) {
  edition = if is_open { open } else { academic }
  expect_decisions(Model { given: catalog_from(sketches), edition })
}

test "a decision matches the model, whatever the table and the terms" (seed: u64) {
  given = any_catalog(seed, each(0..10))
  for edition in given.editions { expect_decisions(Model { given, edition }) }
}

// Splits each request into requests for a single permission or waiver.
fn smallest_pieces(requests: [Request]) -> List<Request> {
  requests.flat_map(request => {
    :exception(gap) = request.ask else return [request]
    gaps = gap.missing_permissions.map(word => Gap {
      ..gap,
      missing_permissions: [word],
      unmet_obligations: [],
    })
      + gap.unmet_obligations.map(word => Gap {
        ..gap,
        missing_permissions: [],
        unmet_obligations: [word],
      })

    gaps.map(piece => Request { work: request.work, ask: :exception(piece) })
  })
}

// Gives each work a private copy of the table's licenses, and amends those as requested. Unknown
// terms turn out to allow everything.
fn Model.granting(self, requests: [Request]) -> Model {
  var given = Catalog { ..@given, licenses: @given.licenses }
  for edit entry in given.documents {
    var words = List<Text>()
    for word in (entry.terms else "").words() {
      if @license(word) is some(license) {
        given.licenses.push(License { ..license, name: "{word}-{entry.id}" })
        words.push("{word}-{entry.id}")
      } else {
        words.push(word)
      }
    }

    entry.terms = words.join(" ")
  }

  for request in requests {
    match request.ask {
      :listing => given.documents.push(samples.work(request.work, "ZERO"))
      :terms | :license_entry(_) => for edit entry in given.documents {
        if entry.id == request.work { entry.terms = "ZERO" }
      }
      :exception(gap) => for edit license in given.licenses {
        if license.name == "{gap.license}-{request.work}" {
          license.permits.extend(gap.missing_permissions)
          license.obligations.retain(obligation => not gap.unmet_obligations.has(obligation))
        }
      }
    }
  }

  Model { given, edition: @edition }
}

test "a document's requests are enough, and each is needed" (sketches: [Sketch; 4], is_open: Bool) {
  model = Model { given: catalog_from(sketches), edition: if is_open { open } else { academic } }
  pieces = smallest_pieces(decide(Corpus(model.given), model.edition, "a").requests)
  expect model.granting(pieces).is_whole(("a", false))
  for at in 0..pieces.size {
    expect not model.granting(pieces[..at] + pieces[at + 1..]).is_whole(("a", false))
  }
}
