// Catalogs of four documents under the sample table. A test takes the sketches as its parameter, so
// one that fails is shrunk, which a seed for generated.tests can't be.
import ./catalog { Catalog, Entry, Excerpt }
import ./samples { catalog_of }

pub table Id | source: Str {
  a          | "Ann"
  b          | "Bo"
  c          | "Bo"
  d          | "Di"
  unlisted   | ""
}

// Each work's terms are alternatives, each of which combines some licenses.
pub table Offer  | alternatives: Str {
  by             | "BY"
  zero           | "ZERO"
  share_alike    | "SA"
  noncommercial  | "NC"
  no_derivatives | "ND"
  uncut          | "UNCUT"
  nd_or_zero     | "ND OR ZERO"
  nc_or_nd       | "NC OR ND"
  combined       | "ZERO AND UNCUT"
  mixed          | "SA AND NC OR CLOSED OR ND AND SA"
  partly_unknown | "BY OR Mystery"
  unstated       | ""
}

pub data Sketch { offer: Offer, translates: Id?, quotes: [Id?; 2] }

pub fn catalog_from(sketches: [Sketch; 4]) -> Catalog {
  var entries = List<Entry>()
  for at, sketch in sketches {
    id = Id.all[at]
    entries.push(Entry {
      id: id.name,
      source: id.source,
      terms: sketch.offer.alternatives,
      // A catalog with a circle of translations is refused, so a work only translates a later one.
      translation_of: if sketch.translates is some(original) and Int(original) > at {
        original.name
      } else {
        none
      },
      excerpts: [0, 1].filter_map(n => Excerpt {
        passage: "p{n}",
        from: (try sketch.quotes[n]).name,
      }),
    })
  }

  catalog_of(entries)
}
