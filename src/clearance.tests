import ./samples { academic, answered, corpus_of, grant, only_in, open, refusal, work }

fn chosen(terms: Str, edition: Edition, changes: Changes = Changes {}) -> List<Text>? {
  corpus = corpus_of([work("a", terms)])
  Clearance { corpus, edition }.licenses_for("a", changes)
}

test "each edition gets the first alternative that suits it" {
  expect chosen("NC OR BY", open) == ["BY"]
  expect chosen("NC OR BY", academic) == ["NC"]
}

test "every one of several combined licenses has to suit" {
  expect chosen("BY AND NC", open) is none
  expect chosen("BY AND NC", academic) == ["BY", "NC"]
}

test "an obligation rules out the editions that don't accept it" {
  expect chosen("SA", open) is none
  expect chosen("SA", academic) == ["SA"]
}

test "translating and cutting take permissions of their own" {
  terms = "ND OR UNCUT OR BY"
  expect chosen(terms, open) == ["ND"]
  expect chosen(terms, open, Changes { is_translated: true }) == ["UNCUT"]
  expect chosen(terms, open, Changes { is_cut: true }) == ["BY"]
}

test "unknown terms suit no edition" {
  expect chosen(each("", "unknown", "by", "BY AND Mystery", "BY OR Mystery"), academic) is none

  corpus = corpus_of([])
  expect Clearance { corpus, edition: open }.licenses_for("unlisted", Changes {}) is none
}

fn chosen_after(answers: [Answer], terms: Str, changes: Changes = Changes {}) -> List<Text>? {
  corpus = answered([work("a", terms), work("b", terms)], answers)
  Clearance { corpus, edition: open }.licenses_for("a", changes)
}

test "a grant helps only the work, license and editions that it names" {
  sell = grant("L", "a", "NC", ["sell"])
  expect chosen_after([each(sell, only_in(["open"], sell))], "CLOSED OR NC OR BY") == ["NC"]

  other = each(
    grant("L", "b", "NC", ["sell"]),
    grant("L", "a", "CLOSED", ["sell"]),
    grant("L", "a", "NC", [], ["sell"]),
    only_in(["academic"], sell),
    refusal("L", "a", "NC", ["sell"]),
  )

  expect chosen_after([other], "CLOSED OR NC OR BY") == ["BY"]
}

test "grants add up, and may supply what translating or cutting takes" {
  grants = [grant("L", "a", "ND", ["translate"]), grant("M", "a", "ND", ["cut"])]
  both = Changes { is_translated: true, is_cut: true }
  expect chosen_after(grants, "ND", both) == ["ND"]
  expect chosen_after([grants[each(0, 1)]], "ND", both) is none
}

expect chosen_after([grant("L", "a", "SA", [], ["share-alike"])], "SA") == ["SA"]
expect chosen_after([grant("L", "a", "NC", ["sell"])], "NC OR Mystery") is none
expect chosen_after([refusal("L", "a", "BY", ["sell"])], "BY") == ["BY"]
