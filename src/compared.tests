// Compares the library with the model, on catalogs from sketched.tests and generated.tests.
import ./admission { Decision, decide }
import ./catalog { Catalog, Entry }
import ./corpus { Corpus }
import ./generated { any_catalog }
import ./model { Model, Part, points, points_of, smallest_pieces, version, words_of }
import ./review
import ./samples { academic, catalog_of, open }
import ./sketched { Sketch, catalog_from }

fn expect_review(model: Model) {
  reviewed = review.of_edition(Corpus(model.given), model.edition)
  decisions = model.given.documents.map(entry => model.decision(entry.id))
  expect reviewed.edition == model.edition.name
  expect reviewed.decisions.map(decision => Decision { ..decision, requests: [] }) == decisions
  expect reviewed.attributions
    == model.attributions(decisions.flat_map(decision => decision.retained))
  expect reviewed.requests == model.petitions(reviewed.decisions)
}

test "a review matches the model" (sketches: [Sketch; 4], is_open: Bool) {
  edition = if is_open { open } else { academic }
  expect_review(Model { given: catalog_from(sketches), edition })
}

test "a review matches the model, whatever the table and the terms" (seed: u64) {
  given = any_catalog(seed, each(0..20))
  for edition in given.editions { expect_review(Model { given, edition }) }
}

test "a review matches the model when many texts owe acknowledgments" (seed: u64) {
  given = any_catalog(seed, each(0..10), :leaning_on_grants)
  for edition in given.editions { expect_review(Model { given, edition }) }
}

test "requests for the same permissions in another order are one request" {
  documents = [samples.work("a", "BY", translates: "c"), samples.work("b", "BY", ["c"])]
  others = [samples.work("c", "ND", ["lost"]), samples.untraceable(samples.work("lost", ""))]
  given = Catalog { ..catalog_of(documents, others), to_cut: ["cut", "translate"] }
  expect review.of_edition(Corpus(given), open).requests.map(each => each.documents) == [["a", "b"]]
  expect_review(Model { given, edition: open })
}

fn expect_requests(model: Model, document: Str) {
  pieces = smallest_pieces(decide(Corpus(model.given), model.edition, document).requests)
  expect pieces.all(piece => model.may_request(piece))

  best = model.best_outcome(document)
  granted = model.granting(pieces)
  expect granted.outcome(document) == best
  after = decide(Corpus(granted.given), model.edition, document)
  expect after.retained.map(kept => (kept.text, not kept.is_cut))
    == best.map(((part, is_whole)) => (version(part), is_whole))
  expect after.requests == []
  if model.given.answers.all(answer => answer.outcome is :granted)
      and not granted.given.documents.any(entry => entry.untraceable) {
    expect granted.is_whole((document, false)) and after.verdict == :admit
  }

  for at, piece in pieces {
    // A row can't be withheld from one work and not from another.
    others = (pieces[..at] + pieces[at + 1..]).filter(
      other => other.work == piece.work
        or other.ask is not :license_entry(_)
        or other.ask != piece.ask
    )
    expect model.granting(others).outcome(document) != best
  }
}

test "a document's requests are enough, and each is needed" (sketches: [Sketch; 4], is_open: Bool) {
  edition = if is_open { open } else { academic }
  expect_requests(Model { given: catalog_from(sketches), edition }, "a")
}

test "requests are enough and needed, whatever the table and the terms" (seed: u64) {
  given = any_catalog(seed, each(0..20))
  for entry in given.documents {
    expect_requests(Model { given, edition: given.editions[0] }, entry.id)
  }
}

test "requests are enough and needed when works share a missing license" (seed: u64) {
  given = any_catalog(seed, each(0..10), :missing_a_license)
  for entry in given.documents {
    expect_requests(Model { given, edition: given.editions[0] }, entry.id)
  }
}

// Each OR is weighed by itself, which is only sure to be best if no license is named twice.
test "a work's requests ask for as little as any of its options would" (seed: u64) {
  given = any_catalog(seed, each(0..20))
  model = Model { given, edition: given.editions[0] }
  for entry in given.documents {
    names = words_of(entry.terms else "").filter(word => model.license(word) is not none)
    if Set.of(names).size < names.size { continue }

    root: Part = (entry.id, false)
    options = model.options(root) else continue
    alone = Corpus(Catalog {
      ..given,
      documents: [Entry { ..entry, translation_of: none, excerpts: [] }],
      other_works: [],
      answers: given.answers.filter(answer => answer.work == entry.id),
    })

    refused = model.answers(root, :refused).flat_map(points_of)
    least = options
      .map(option => option.flat_map(name => model.missing(name, root, false)))
      .filter(missing => not missing.any(point => refused.has(point)))
      .min_by(missing => missing.size)
    asked = decide(alone, model.edition, entry.id).requests.flat_map(request => {
      :exception(gap) = request.ask else panic("the terms are known")
      points(gap.license, gap.missing_permissions, gap.unmet_obligations)
    })

    expect asked == if entry.untraceable { [] } else { least else [] }
  }
}
