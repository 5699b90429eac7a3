import ./catalog { Answer, Entry }
import ./samples { answered, grant, open, work }

// The requests for the first of these works, in the open edition.
fn wanted(works: [Entry], answers: [Answer] = []) -> List<Request> {
  corpus = answered(works, answers)
  for_document(Survey(Clearance { corpus, edition: open }, works[0].id))
}

fn exception(id: Str, license: Str, permit: [Text], waive: [Text] = []) -> Request {
  Request {
    work: id,
    ask: :exception(Gap { license, missing_permissions: permit, unmet_obligations: waive }),
  }
}

expect wanted([work("a", "NC OR BY")]) == []

test "the alternative with the least to ask is the one that's requested" {
  expect wanted([work("a", "CLOSED OR NC")]) == [exception("a", "NC", ["sell"])]
  expect wanted([work("a", "SA OR NC")]) == [exception("a", "SA", [], ["share-alike"])]
}

test "each combined license that falls short gets a request" {
  expect wanted([work("a", "BY AND NC AND SA")])
    == [exception("a", "NC", ["sell"]), exception("a", "SA", [], ["share-alike"])]
}

test "a request that another makes needless is left out" {
  expect wanted([work("a", "(SA OR NC) AND NC")]) == [exception("a", "NC", ["sell"])]
}

test "what's inside a removed passage is requested too" {
  works = [work("a", "BY", ["b"]), work("b", "NC", ["c"]), work("c", "NC")]
  expect wanted(works) == [exception("b", "NC", ["sell"]), exception("c", "NC", ["sell"])]
}

test "a work that's both quoted and translated gets one request" {
  works = [work("a", "BY", ["b"], translates: "b"), work("b", "CLOSED")]
  expect wanted(works) == [exception("b", "CLOSED", ["share", "sell", "translate"])]
}

test "unknown terms get a question" {
  works = [work("a", "BY OR X AND X", ["b", "c"]), work("b", "")]
  expect wanted(works).map(request => (request.work, request.ask))
    == [("a", :license_entry("X")), ("b", :terms), ("c", :listing)]
}

test "a license that isn't in the table doesn't hide another that falls short" {
  entry = Request { work: "a", ask: :license_entry("X") }
  expect wanted([work("a", "NC AND X")]) == [entry, exception("a", "NC", ["sell"])]
  expect wanted([work("a", "NC OR X")]) == [entry]
}

test "a request asks only for what's still missing, and that's what alternatives are weighed by" {
  expect wanted([work("a", "CLOSED OR NC")], [grant("L", "a", "CLOSED", ["share"])])
    == [exception("a", "CLOSED", ["sell"])]
}
