import ./catalog { Entry }
import ./samples { corpus_of, open, work }

// Says why the first of these works can't enter the open edition, if it can't.
fn obstacle(works: [Entry]) -> Reason? {
  corpus = corpus_of(works)
  survey = Survey(Clearance { corpus, edition: open }, works[0].id)
  if survey.losses.barred.has(survey.root) { survey.why_barred(survey.root) } else { none }
}

test "a text is barred by its own terms" {
  expect obstacle([work("a", "BY")]) is none
  expect obstacle([work("a", "NC")]) == Reason { work: "a", problem: :unsuitable_terms }
  expect obstacle([work("a", "")]) == Reason { work: "a", problem: :unknown_terms }
}

test "a translation is barred by any original behind it" {
  a = work("a", "ND", translates: "b")
  b = work("b", "BY", translates: "c")
  expect obstacle([a, b, work("c", "BY")]) is none
  expect obstacle([a, b, work("c", "ND")])
    == Reason { work: "c", is_translated: true, problem: :unsuitable_terms }
  expect obstacle([a, b]) == Reason { work: "c", is_translated: true, problem: :unknown_terms }
}

test "a bad passage only bars a text that may not be cut" {
  inside = [work("b", "BY", ["c"]), work("c", "NC")]
  expect obstacle([work("a", "BY", ["b"])] + inside) is none
  expect obstacle([work("a", "ND", ["b"])] + inside)
    == Reason { work: "a", problem: :cannot_be_cut }
}

test "cutting a translation takes the original's permission only if the passage is the original's" {
  a = work("a", "BY", ["lost"], translates: "b")
  expect obstacle([a, work("b", "UNCUT")]) is none
  expect obstacle([a, work("b", "UNCUT", ["lost"])])
    == Reason { work: "b", is_translated: true, problem: :cannot_be_cut }
}
