import ./samples { corpus_of, work }

fn plain(id: Str) -> Version { Version { work: id } }
fn translated(id: Str) -> Version { Version { work: id, is_translated: true } }

test "a translation holds its original's quotations in translation, and its own too" {
  corpus = corpus_of([work("a", "BY", ["c"], translates: "b"), work("b", "BY", ["d"])])
  expect everything_in(corpus, plain("a"))
    == [plain("a"), translated("b"), translated("c"), translated("d")]
}

test "a quotation beside a translation stays as it was written" {
  corpus = corpus_of([work("a", "BY", ["b", "c"]), work("b", "BY", ["c"], translates: "d")])
  expect everything_in(corpus, plain("a"))
    == [plain("a"), plain("b"), plain("c"), translated("d"), translated("c")]
}

test "works that quote each other are each visited once" {
  corpus = corpus_of([work("a", "BY", ["b"]), work("b", "BY", ["a", "b"])])
  expect everything_in(corpus, plain("a")) == [plain("a"), plain("b")]
}

test "a passage leads back to each text around it, and not to its neighbors" {
  corpus = corpus_of([work("a", "BY", ["b", "c"]), work("b", "BY", ["d"])])
  found = leading_to([plain("d")], links_from(corpus, everything_in(corpus, plain("a"))))
  expect found == Set.of([plain("a"), plain("b"), plain("d")])
}
