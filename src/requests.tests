import ./catalog { Answer, Entry }
import ./samples { answered, grant, only_in, open, refusal, untraceable, work }

// The requests for the first of these works, in the open edition.
fn wanted(works: [Entry], answers: [Answer] = []) -> List<Request> {
  corpus = answered(works, answers)
  for_document(Survey(Clearance { corpus, edition: open }, works[0].id))
}

fn exception(id: Str, license: Str, permit: [Text], waive: [Text] = []) -> Request {
  Request {
    work: id,
    ask: :exception(Gap { license, missing_permissions: permit, unmet_obligations: waive }),
  }
}

expect wanted([work("a", "NC OR BY")]) == []

test "the alternative with the least to ask is the one that's requested" {
  expect wanted([work("a", "CLOSED OR NC")]) == [exception("a", "NC", ["sell"])]
  expect wanted([work("a", "SA OR NC")]) == [exception("a", "SA", [], ["share-alike"])]
}

test "each combined license that falls short gets a request" {
  expect wanted([work("a", "BY AND NC AND SA")])
    == [exception("a", "NC", ["sell"]), exception("a", "SA", [], ["share-alike"])]
}

test "a request that another makes needless is left out" {
  expect wanted([work("a", "(SA OR NC) AND NC")]) == [exception("a", "NC", ["sell"])]
}

test "what's inside a removed passage is requested too" {
  works = [work("a", "BY", ["b"]), work("b", "NC", ["c"]), work("c", "NC")]
  expect wanted(works) == [exception("b", "NC", ["sell"]), exception("c", "NC", ["sell"])]
}

test "a work that's both quoted and translated gets one request" {
  works = [work("a", "BY", ["b"], translates: "b"), work("b", "CLOSED")]
  expect wanted(works) == [exception("b", "CLOSED", ["share", "sell", "translate"])]
}

test "unknown terms get a question" {
  works = [work("a", "BY OR X AND X", ["b", "c"]), work("b", "")]
  expect wanted(works).map(request => (request.work, request.ask))
    == [("a", :license_entry("X")), ("b", :terms), ("c", :listing)]
}

test "terms of unknown get a question, and no advice to add that to the table" {
  expect wanted([work("a", "unknown", ["b"]), work("b", " Unknown ")])
    == [Request { work: "a", ask: :terms }, Request { work: "b", ask: :terms }]
}

test "a license that isn't in the table doesn't hide another that falls short" {
  entry = Request { work: "a", ask: :license_entry("X") }
  expect wanted([work("a", "NC AND X")]) == [entry, exception("a", "NC", ["sell"])]
  expect wanted([work("a", "NC OR X")]) == [entry]
}

test "a request asks only for what's still missing, and that's what alternatives are weighed by" {
  expect wanted([work("a", "CLOSED OR NC")], [grant("L", "a", "CLOSED", ["share"])])
    == [exception("a", "CLOSED", ["sell"])]
}

test "a refusal moves a request to the next alternative, in the editions where it applies" {
  works = [work("a", "NC OR CLOSED")]
  no = refusal("L", "a", "NC", ["sell"])
  expect wanted(works, [no]) == [exception("a", "CLOSED", ["share", "sell"])]
  expect wanted(works, [only_in(["academic"], no)]) == [exception("a", "NC", ["sell"])]
  expect wanted(works, [refusal("L", "a", "NC", ["share"])]) == [exception("a", "NC", ["sell"])]
}

test "a document that can only be excluded has no requests" {
  no = refusal("L", "b", "SA", [], ["share-alike"])
  expect wanted([work("a", "NC", ["lost"], translates: "b"), work("b", "SA")], [no]) == []
  expect wanted([work("b", "SA AND NC AND X")], [no]) == []
}

test "permission to cut is requested around a passage that has to go, at every depth" {
  works = [work("a", "ND", ["b"]), work("b", "CLOSED", ["c"]), work("c", "NC")]
  expect wanted(works, [refusal("L", "c", "NC", ["sell"])])
    == [exception("a", "ND", ["cut"]), exception("b", "CLOSED", ["share", "sell", "cut"])]
}

test "nothing is requested for a text that would go anyway" {
  works = [work("a", "BY", ["b"]), work("b", "ND", ["c", "d"]), work("c", "NC"), work("d", "NC")]
  answers = [refusal("L", "c", "NC", ["sell"]), refusal("M", "b", "ND", ["cut"])]
  expect wanted(works, answers) == []
  expect wanted([work("a", "BY", ["b", "d"])] + works[1..], answers)
    == [exception("d", "NC", ["sell"])]
}

test "a work that may not be translated is still requested as it was written" {
  translation: List<Entry> = [work("t", "BY", translates: "b"), work("b", "BY", ["c"])]
  works = [work("a", "BY", ["t", "c"]), work("c", "CLOSED")] + translation
  expect wanted(works, [refusal("L", "c", "CLOSED", ["translate"])])
    == [exception("c", "CLOSED", ["share", "sell"])]
}

test "nothing is requested about an untraceable work, or for what it holds" {
  lost = untraceable(work("b", each("NC", "", "X", "BY OR X"), ["c"]))
  expect wanted([lost, work("c", "NC")]) == []
  expect wanted([work("a", "ND", ["b"]), lost, work("c", "NC")]) == [exception("a", "ND", ["cut"])]
}

test "an untraceable work keeps what its license and its grants give" {
  works = [untraceable(work("a", "NC", ["b"])), work("b", "NC")]
  expect wanted(works, [grant("L", "a", "NC", ["sell"])]) == [exception("b", "NC", ["sell"])]
}

test "a row that's requested for another work also saves an untraceable one from being cut out" {
  works = [work("a", "ND", ["b", "c"]), untraceable(work("b", "X")), work("c", "X")]
  expect wanted(works) == [Request { work: "c", ask: :license_entry("X") }]
}

test "an untraceable work can't count on a row for a text that would go" {
  works = [
    work("a", "ND", ["b", "c"]),
    untraceable(work("b", "X")),
    untraceable(work("c", "Y", ["d"])),
    work("d", "X"),
  ]

  expect wanted(works) == [exception("a", "ND", ["cut"])]
}
