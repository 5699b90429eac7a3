import ./samples { catalog_of, corpus_of, work }

test "only documents are candidates, but every work is indexed" {
  corpus = corpus_of([work("a", "BY OR NC")], [work("b", " ")])
  expect corpus.documents == ["a"]
  expect corpus.works["a"].terms == :one_of([:license("BY"), :license("NC")])
  expect corpus.works["b"].terms is none
}

test "unknown is a license's name within longer terms, and no other word is special" {
  written =
    each("(unknown)", "BY OR unknown", "unknown AND unknown", "unknown-1", "unknown.", "none")
  expect corpus_of([work("a", written)]).works["a"].terms == terms.parse(written)
}

test "a name that could mean two things is refused" {
  expect corpus_of([work("a", "BY")], [work("a", "NC")]) fails :repeated_work("a")
  expect corpus_of([work("a", "BY", ["b", "b"])]) fails :repeated_passage("a", "from b")

  given = catalog_of([])
  expect Corpus(Catalog {
    ..given,
    licenses: given.licenses + given.licenses,
  }) fails :repeated_license("ZERO")

  expect Corpus(Catalog {
    ..given,
    editions: given.editions + given.editions,
  }) fails :repeated_edition("open")
}

test "a license needs a name that terms can use" {
  var given = catalog_of([])
  given.licenses[0].name = each("CC BY", "OR", "(A)")
  expect Corpus(given) fails :bad_license_name(_)
}

expect corpus_of([work("a", "BY NC")]) fails :bad_terms("a", "expected AND or OR")

test "works may quote each other, but not translate each other" {
  _ = corpus_of([work("a", "BY", ["b"]), work("b", "BY", translates: "a")])
  _ = corpus_of([work("a", "BY", ["unlisted"], translates: "lost")])
  expect corpus_of([work("a", "BY", translates: "a")]) fails :translation_cycle(["a"])
  expect corpus_of([
    work("a", "BY", translates: "b"),
    work("b", "BY", translates: "a"),
  ]) fails :translation_cycle(_)
}
