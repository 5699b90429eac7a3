import random { Rng }
import ./catalog { Catalog, License }
import ./generated { any_catalog }
import ./samples { corpus_of, open, work }

test "a source that's removed from one document is credited if another keeps it" {
  documents = [
    work("a", "BY", ["closed"], translates: "x"),
    work("b", "BY", ["poem", "a"]),
    work("c", "NC", ["y"]),
  ]
  others = [
    work("x", "BY", ["poem"]),
    work("poem", "ND"),
    work("closed", "CLOSED", ["y"]),
    work("y", "BY"),
  ]
  review = of_edition(corpus_of(documents, others), open)
  expect review.decisions.map(decision => decision.attributions)
    == [["A", "X"], ["B", "POEM", "A", "X"], []]
  expect review.attributions == ["A", "X", "B", "POEM"]
}

test "each request is listed once, and the one that helps most comes first" {
  documents = [work("a", "BY", ["lost", "c"]), work("b", "ND", ["c"]), work("c", "NC")]
  review = of_edition(corpus_of(documents), open)
  expect review.requests.map(petition => (petition.request.work, petition.documents))
    == [("c", ["a", "b", "c"]), ("lost", ["a"])]
  expect review.requests[0].source == "C" and review.requests[1].source is none
}

expect of_edition(corpus_of([]), open)
  == Review { edition: "open", decisions: [], attributions: [], requests: [] }

test "a license that's missing from the table is requested once, for all that wait on it" {
  documents = [
    work("a", "BY", ["poem"]),
    work("b", "BY", ["poem"]),
    work("c", "X"),
    work("d", "X"),
    work("e", "X", ["d"]),
  ]
  review = of_edition(corpus_of(documents, [work("poem", "NC")]), open)
  expect review.requests.map(petition => (petition.request.work, petition.documents))
    == [("c", ["c", "d", "e"]), ("poem", ["a", "b"])]
}

test "an exception for a translation also helps the documents that quote the original" {
  documents = [
    work("a", "BY", ["poem", "song"]),
    work("b", "BY", ["poem", "song"]),
    work("c", "BY", translates: "song"),
  ]
  review = of_edition(corpus_of(documents, [work("poem", "NC"), work("song", "CLOSED")]), open)
  expect review.requests.map(petition => (petition.request.work, petition.documents))
    == [("song", ["a", "b", "c"]), ("poem", ["a", "b"]), ("song", ["a", "b"])]
}

test "a missing license isn't listed under an untraceable work" {
  review = of_edition(corpus_of([samples.untraceable(work("a", "X")), work("b", "X")]), open)
  expect review.requests.map(petition => (petition.request.work, petition.documents))
    == [("b", ["b"])]
}

const spaces: List<Text> = ["", " ", "  ", "\t", "\r\n", "\u{b}", "\u{a0}", "\u{3000}", " \u{200b}"]

fn any_spelling(edit rng: Rng, word: Str) -> Text {
  var written = spaces[rng.below(spaces.size)]
  for c in word.chars {
    written.add(if rng.chance(0.3) { "{c}".upper_ascii() } else { "{c}" })
  }

  written + spaces[rng.below(spaces.size)]
}

fn first_review(given: Catalog) -> Review { of_edition(Corpus(given), given.editions[0]) }

test "terms of unknown are reviewed just as blank ones are, whatever the table has" (seed: u64) {
  var rng = random.new(seed), blank = any_catalog(seed, each(0..5))
  ids = blank.documents.map(entry => entry.id).filter(_ => rng.chance(0.5))
  blank.answers.retain(answer => not ids.has(answer.work))
  var worded = copy blank
  for at, edit entry in blank.documents {
    if not ids.has(entry.id) { continue }
    entry.terms = ""
    written = any_spelling(edit rng, "unknown")
    worded.documents[at].terms = written
    if rng.chance(0.5) {
      name = written.bytes.filter(byte => byte.is_letter()).utf8_lossy()
      permits = worded.editions[0].uses
      worded.licenses.push_unique(License { name, permits, needs_attribution: false })
    }
  }

  expect first_review(worded) == first_review(blank)
}
