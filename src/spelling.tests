import json
import random
import ./admission
import ./catalog { Answer, Entry, Name }
import ./report
import ./review { Review }
import ./samples { answered, corpus_of, may_sell, open, work }

expect standard_spelling(" Zoe\u{308}\u{a0} Lee\n") == "Zoë Lee"

fn chars_with(property: Str) -> List<Char> {
  ranges = unicode.property_ranges(property) else panic("Unicode has no {property}")
  var found = List<Char>()
  for range in ranges.chunks(2) {
    for code in range[0]..=range[1] { found.push(Char.of(u32(code)) else continue) }
  }

  found
}

// What only says which way a line runs, or where it may break.
fn layout_marks() -> List<Char> {
  chars_with("Bidi_Control") + "\u{ad}\u{200b}\u{2060}\u{feff}".char_list()
}

test "a source is the same however it's encoded, and whatever marks are in it" (seed: u64) {
  source = each("Zoë Lee", "نجيب محفوظ", "Nguyễn Du (1820)", "한강")
  marks = layout_marks()
  var rng = random.new(seed), pasted = ""
  for c in " {unicode.nfd(source)} ".chars {
    pasted.push_char(c)
    while rng.chance(0.3) { pasted.push_char(marks[rng.below(marks.size)]) }
  }

  expect corpus_of([Entry { ..work("a", "BY"), source: pasted }]).works["a"].source == source
}

fn is_kept_as_written(c: Char) -> Bool {
  0xf900 <= Int(c) <= 0xfaff or 0x2f800 <= Int(c) <= 0x2fa1f
}

// A joiner or a variation selector is invisible too, but it changes the letters beside it.
test "no other character is dropped from a source" {
  marks = layout_marks()
  for c in chars_with("Assigned") {
    if c.is_space() or marks.has(c) { continue }
    expect standard_spelling("{c}")
      == if is_kept_as_written(c) { "{c}" } else { unicode.nfc("{c}") }
  }
}

test "a name has to have something to see" {
  for c in chars_with("Default_Ignorable_Code_Point") + chars_with("White_Space") {
    expect Name.of("{c} {c}") is none
    expect Name.of("{c}a") is not none
  }
}

// The attribution list of the first of these works.
fn credits(works: [Entry], answers: [Answer] = []) -> List<Text> {
  admission.decide(answered(works, answers), open, works[0].id).attributions
}

test "a source is credited once, even if it was pasted with an invisible mark" {
  pasted = each("Li Wen\u{200e}", "\u{202a}Li Wen\u{202c}", "\u{feff}Li Wen", "Li \u{200b}Wen")
  works = [
    Entry { ..work("a", "BY", ["b"]), source: pasted },
    Entry { ..work("b", "BY"), source: "Li Wen" },
  ]

  expect credits(works) == ["Li Wen"]
}

test "acknowledgments are tidied and compared as sources are" {
  spellings = [" for\u{a0} Zoe\u{308}\n", "for Zo\u{200b}ë", "FOR ZOË"]
  expect credits([work("a", "NC")], spellings.map(words => may_sell("a", words)))
    == ["A (for Zoë; FOR ZOË)"]
}

test "a name with an older form of a character isn't merged with one that has the newer" {
  older = Entry { ..work("a", "BY"), source: "\u{fa19}田" }
  newer = Entry { ..work("b", "BY"), source: "\u{795e}田" }
  expect review.of_edition(corpus_of([older, newer]), open).attributions
    == ["\u{fa19}田", "\u{795e}田"]
}

test "every compatibility ideograph is printed as written, and what's around it is still tidied" {
  for (first, last) in [(0xf900, 0xfaff), (0x2f800, 0x2fa1f)] {
    for code in first..=last {
      c = Char.of(u32(code)) else panic("these aren't surrogates")
      written = " {c}\u{200e}{c}  Zoe\u{308}{c}\u{301}e\u{301}{c} "
      tidied = "{c}{c} Zo\u{eb}{c}\u{301}\u{e9}{c}"
      works = [work("a", "NC"), work("b", "NC")].map(entry => Entry { ..entry, source: written })
      reviewed = review.of_edition(answered(works, [may_sell("a", written)]), open)
      expect reviewed.attributions == ["{tidied} ({tidied})"]
      expect report.as_text(reviewed).contains("\n  {tidied} ({tidied})\n")
      expect report.as_text(reviewed).contains("\n  b ({tidied}): ")
      expect json.decode<Review>(json.encode(reviewed)) == reviewed
    }
  }
}

test "acknowledgments that differ in the form of an ideograph are both given" {
  answers = [may_sell("a", "\u{fa19}"), may_sell("a", "\u{795e}"), may_sell("a", " \u{fa19}")]
  expect credits([work("a", "NC")], answers) == ["A (\u{fa19}; \u{795e})"]
}
