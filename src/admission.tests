import ./catalog { Entry }
import ./samples { academic, answered, corpus_of, grant, only_in, open, work }

// Decides about the first of these works.
fn decision(works: [Entry], edition: Edition = open) -> Decision {
  decide(corpus_of(works), edition, works[0].id)
}

fn removed(works: [Entry]) -> List<Text> {
  decision(works).verdict.removals().map(removal => "{removal.passage} in {removal.within.work}")
}

test "a document is admitted whole, with the licenses that were chosen" {
  works = [work("a", "NC OR BY", ["b"]), work("b", "ND AND ZERO")]
  expect decision(works).verdict == :admit
  expect decision(works).retained.map(kept => kept.licenses) == [["BY"], ["ND", "ZERO"]]
}

test "a text with unknown terms is excluded, or removed" {
  terms = each("", "Mystery", "BY OR Mystery")
  expect decision([work("a", terms)]).verdict
    == :exclude(Reason { work: "a", problem: :unknown_terms })
  expect removed([work("a", "BY", ["b"]), work("b", terms)]) == ["from b in a"]
  expect decide(corpus_of([]), open, "unlisted").verdict is :exclude(_)
}

test "a passage inside an excerpt is removed, and the rest of the excerpt stays" {
  works = [work("a", "BY", ["b"]), work("b", "BY", ["c", "d"]), work("c", "NC"), work("d", "BY")]
  expect removed(works) == ["from c in b"]
  expect decision(works).retained.map(kept => (kept.text.work, kept.is_cut))
    == [("a", true), ("b", true), ("d", false)]
  expect decision(works, academic).verdict == :admit
}

test "an excerpt that may not be cut is removed whole" {
  works = [work("a", "BY", ["b"]), work("b", "ND", ["c", "d"]), work("c", "NC"), work("d", "BY")]
  expect removed(works) == ["from b in a"]
  expect decision(works).retained.size == 1
}

test "a removal moves the document to an alternative that allows cutting" {
  expect decision([work("a", "ND OR BY")]).retained[0].licenses == ["ND"]
  expect decision([work("a", "ND OR BY", ["lost"])]).retained[0].licenses == ["BY"]
}

test "a quotation that's listed on a translation is removed if it may not be translated" {
  works = [work("a", "BY", ["c"], translates: "b"), work("b", "BY"), work("c", "ND")]
  expect removed(works) == ["from c in a"]
  expect decision(works).attributions == ["A", "B"]
}

test "a quotation may stay as it was written, and go where it's translated" {
  translation: List<Entry> = [work("t", "BY", translates: "b"), work("b", "BY", ["c"])]
  works = [work("a", "BY", ["t", "c"]), work("c", "ND")] + translation
  expect removed(works) == ["from c in b"]
  expect decision(works).retained.map(kept => kept.text.work) == ["a", "t", "c", "b"]
}

test "works that quote each other are both kept" {
  expect decision([work("a", "ND", ["b"]), work("b", "ND", ["a"])]).verdict == :admit
}

test "a source is credited once, however many of its texts are kept" {
  sequel = Entry { ..work("c", "BY"), source: " B " }
  works = [work("a", "BY", ["b", "c"], translates: "b"), work("b", "BY AND UNCUT", ["a"]), sequel]
  expect decision(works).attributions == ["A", "B"]
}

test "a source is only credited if the chosen license asks for it" {
  expect decision([work("a", "ZERO OR BY", ["b"]), work("b", "BY OR ZERO")]).attributions == ["B"]
}

test "nothing inside a removed passage is credited, unless it's kept elsewhere" {
  inside = [work("b", "NC", ["c", "d"]), work("c", "BY"), work("d", "BY")]
  expect decision([work("a", "BY", ["b", "d"])] + inside).attributions == ["A", "D"]
  expect decision([work("a", "ND", ["b", "d"])] + inside).attributions == []
}

test "a grant doesn't reach its work's original, or what it quotes" {
  works = [work("a", "NC", ["b"]), work("b", "NC"), work("c", "NC", translates: "b")]
  corpus = answered(works, [grant("L", "a", "NC", ["sell"]), grant("L", "c", "NC", ["sell"])])
  expect decide(corpus, open, "a").verdict.removals().map(removal => removal.passage) == ["from b"]
  expect decide(corpus, open, "c").verdict
    == :exclude(Reason { work: "b", is_translated: true, problem: :unsuitable_terms })
}

test "a grant for every edition also applies in one that the catalog doesn't list" {
  shop = Edition { name: "shop", uses: ["sell"] }
  sell = grant("L", "a", "NC", ["sell"])
  expect decide(answered([work("a", "NC")], [sell]), shop, "a").verdict == :admit
  expect decide(answered([work("a", "NC")], [only_in(["open"], sell)]), shop, "a").verdict
    is :exclude(_)
}

test "a text cites each grant that it relies on once, in the order that they're listed" {
  answers = [
    grant("L-1", "a", "NC", ["share"]),     // NC permits this anyway
    grant("L-2", "a", "CLOSED", ["sell"]),  // this license isn't chosen
    grant("L-3", "a", "SA", [], ["share-alike"]),
    grant("L-1", "a", "NC", ["sell"]),
    grant("L-3", "a", "NC", ["sell"]),
    grant("L-4", "a", "NC", ["sell"]),
  ]

  corpus = answered([work("a", "CLOSED OR NC AND SA")], answers)
  expect decide(corpus, open, "a").retained[0].grants == ["L-3", "L-1", "L-4"]
  expect decide(corpus, academic, "a").retained[0].grants == []
}

test "a grant to cut is only cited if the text is cut" {
  corpus = answered([work("a", "ND", ["b"]), work("b", "NC")], [grant("L", "a", "ND", ["cut"])])
  expect decide(corpus, open, "a").retained[0].grants == ["L"]
  expect decide(corpus, academic, "a").retained[0].grants == []
}
