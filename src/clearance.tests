import ./samples { academic, corpus_of, open, work }

fn chosen(terms: Str, edition: Edition, changes: Changes = Changes {}) -> List<Text>? {
  corpus = corpus_of([work("a", terms)])
  Clearance { corpus, edition }.licenses_for("a", changes)
}

test "each edition gets the first alternative that suits it" {
  expect chosen("NC OR BY", open) == ["BY"]
  expect chosen("NC OR BY", academic) == ["NC"]
}

test "every one of several combined licenses has to suit" {
  expect chosen("BY AND NC", open) is none
  expect chosen("BY AND NC", academic) == ["BY", "NC"]
}

test "an obligation rules out the editions that don't accept it" {
  expect chosen("SA", open) is none
  expect chosen("SA", academic) == ["SA"]
}

test "translating and cutting take permissions of their own" {
  terms = "ND OR UNCUT OR BY"
  expect chosen(terms, open) == ["ND"]
  expect chosen(terms, open, Changes { is_translated: true }) == ["UNCUT"]
  expect chosen(terms, open, Changes { is_cut: true }) == ["BY"]
}

test "unknown terms suit no edition" {
  expect chosen(each("", "unknown", "by", "BY AND Mystery", "BY OR Mystery"), academic) is none

  corpus = corpus_of([])
  expect Clearance { corpus, edition: open }.licenses_for("unlisted", Changes {}) is none
}
