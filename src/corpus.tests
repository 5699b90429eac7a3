import random
import ./catalog { Name }
import ./samples { catalog_of, corpus_of, work }

test "only documents are candidates, but every work is indexed" {
  corpus = corpus_of([work("a", "BY OR NC")], [work("b", " ")])
  expect corpus.documents == ["a"]
  expect corpus.works["a"].terms == :one_of([:license("BY"), :license("NC")])
  expect corpus.works["b"].terms is none
}

test "unknown is a license's name within longer terms, and no other word is special" {
  written =
    each("(unknown)", "BY OR unknown", "unknown AND unknown", "unknown-1", "unknown.", "none")
  expect corpus_of([work("a", written)]).works["a"].terms == terms.parse(written)
}

test "a name that could mean two things is refused" {
  expect corpus_of([work("a", "BY")], [work("a", "NC")]) fails :repeated_work("a")
  expect corpus_of([work("a", "BY", ["b", "b"])]) fails :repeated_passage("a", "from b")

  given = catalog_of([])
  expect Corpus(Catalog {
    ..given,
    licenses: given.licenses + given.licenses,
  }) fails :repeated_license("ZERO")

  expect Corpus(Catalog {
    ..given,
    editions: given.editions + given.editions,
  }) fails :repeated_edition("open")
}

test "a license needs a name that terms can use" {
  var given = catalog_of([])
  given.licenses[0].name = each("CC BY", "OR", "(A)")
  expect Corpus(given) fails :bad_license_name(_)
}

expect corpus_of([work("a", "BY NC")]) fails :bad_terms("a", "expected AND or OR")

test "works may quote each other, but not translate each other" {
  _ = corpus_of([work("a", "BY", ["b"]), work("b", "BY", translates: "a")])
  _ = corpus_of([work("a", "BY", ["unlisted"], translates: "lost")])
  expect corpus_of([work("a", "BY", translates: "a")]) fails :translation_cycle(["a"])
  expect corpus_of([
    work("a", "BY", translates: "b"),
    work("b", "BY", translates: "a"),
  ]) fails :translation_cycle(_)
}

expect standard_spelling(" Zoe\u{308}\u{a0} Lee\n") == "Zoë Lee"

fn chars_with(property: Str) -> List<Char> {
  ranges = unicode.property_ranges(property) else panic("Unicode has no {property}")
  var found = List<Char>()
  for range in ranges.chunks(2) {
    for code in range[0]..=range[1] { found.push(Char.of(u32(code)) else continue) }
  }

  found
}

// What only says which way a line runs, or where it may break.
fn layout_marks() -> List<Char> {
  chars_with("Bidi_Control") + "\u{ad}\u{200b}\u{2060}\u{feff}".char_list()
}

test "a source is the same however it's encoded, and whatever marks are in it" (seed: u64) {
  source = each("Zoë Lee", "نجيب محفوظ", "Nguyễn Du (1820)", "한강")
  marks = layout_marks()
  var rng = random.new(seed), pasted = ""
  for c in " {unicode.nfd(source)} ".chars {
    pasted.push_char(c)
    while rng.chance(0.3) { pasted.push_char(marks[rng.below(marks.size)]) }
  }

  expect corpus_of([Entry { ..work("a", "BY"), source: pasted }]).works["a"].source == source
}

fn is_kept_as_written(c: Char) -> Bool {
  0xf900 <= Int(c) <= 0xfaff or 0x2f800 <= Int(c) <= 0x2fa1f
}

// A joiner or a variation selector is invisible too, but it changes the letters beside it.
test "no other character is dropped from a source" {
  marks = layout_marks()
  for c in chars_with("Assigned") {
    if c.is_space() or marks.has(c) { continue }
    expect standard_spelling("{c}")
      == if is_kept_as_written(c) { "{c}" } else { unicode.nfc("{c}") }
  }
}

test "a name has to have something to see" {
  for c in chars_with("Default_Ignorable_Code_Point") + chars_with("White_Space") {
    expect Name.of("{c} {c}") is none
    expect Name.of("{c}a") is not none
  }
}
