// A small license table and some shorthand, which the other tests share.
import ./catalog { Answer, Catalog, Edition, Entry, Excerpt, License }
import ./corpus { Corpus }

pub const open = Edition { name: "open", uses: ["share", "sell"] }
pub const academic = Edition { name: "academic", uses: ["share"], accepts: ["share-alike"] }

pub fn catalog_of(documents: [Entry], other_works: [Entry] = []) -> Catalog {
  Catalog {
    licenses: [
      License {
        name: "ZERO",
        permits: ["share", "sell", "translate", "cut"],
        needs_attribution: false,
      },
      License {
        name: "BY",
        permits: ["share", "sell", "translate", "cut"],
        needs_attribution: true,
      },
      License {
        name: "SA",
        permits: ["share", "sell", "translate", "cut"],
        needs_attribution: true,
        obligations: ["share-alike"],
      },
      License { name: "NC", permits: ["share", "translate", "cut"], needs_attribution: true },
      License { name: "ND", permits: ["share", "sell"], needs_attribution: true },
      License { name: "UNCUT", permits: ["share", "sell", "translate"], needs_attribution: true },
      License { name: "CLOSED", permits: [], needs_attribution: true },
      // This makes "sell" an obligation as well as a permission, so tests can tell the two apart.
      License { name: "TRADE", permits: [], needs_attribution: true, obligations: ["sell"] },
    ],
    to_translate: ["translate"],
    to_cut: ["cut"],
    editions: [open, academic],
    documents,
    other_works,
  }
}

pub fn answered(documents: [Entry], answers: [Answer]) -> Corpus {
  Corpus(Catalog { ..catalog_of(documents), answers })
}

pub fn corpus_of(documents: [Entry], other_works: [Entry] = []) -> Corpus {
  Corpus(catalog_of(documents, other_works))
}

// The source of the work "a" is "A", and a passage that's taken from it is called "from a".
pub fn work(id: Str, terms: Str, quotes: [Str] = [], translates: Str? = none) -> Entry {
  Entry {
    id,
    source: id.upper_ascii(),
    terms,
    translation_of: translates,
    excerpts: quotes.map(from => Excerpt { passage: "from {from}", from }),
  }
}

pub fn grant(ref: Str, id: Str, license: Str, permit: [Text], waive: [Text] = []) -> Answer {
  Answer { ref, work: id, license, outcome: :granted, permissions: permit, waivers: waive }
}

pub fn refusal(ref: Str, id: Str, license: Str, permit: [Text], waive: [Text] = []) -> Answer {
  Answer { ..grant(ref, id, license, permit, waive), outcome: :refused }
}

pub fn only_in(editions: [Text], answer: Answer) -> Answer { Answer { ..answer, editions } }

pub fn acknowledged(words: Str, answer: Answer) -> Answer {
  Answer { ..answer, acknowledgment: words }
}

// A grant that lets the open edition have an NC work, in return for this acknowledgment.
pub fn may_sell(id: Str, words: Str) -> Answer {
  acknowledged(words, grant("L", id, "NC", ["sell"]))
}

pub fn untraceable(entry: Entry) -> Entry { Entry { ..entry, untraceable: true } }
