// A catalog's entry, once its terms are parsed and its source is tidied.
import ./catalog { Entry, Excerpt }
import ./spelling { standard_spelling }
import ./terms { Terms }

// A work may refer to one that isn't listed, whose terms are then unknown.
pub data Work {
  source: Text,
  terms: Terms?,
  translation_of: Text?,
  excerpts: List<Excerpt>,
  is_untraceable: Bool,
}

pub spec fn has_distinct_passages(work: Work) -> Bool {
  opaque

  every at, excerpt in work.excerpts {
    every earlier in 0..at { work.excerpts[earlier].passage != excerpt.passage }
  }
}

pub spec fn Work.is_read_from(self, entry: Entry) -> Bool {
  @translation_of == entry.translation_of
    and @excerpts == entry.excerpts
    and @is_untraceable == entry.untraceable
    and (standard_spelling(entry.source) returns _ and @source == standard_spelling(entry.source))
    and if entry.terms is some(text) and not terms.are_unstated(text) {
      terms.parse(text) returns stated and @terms == stated
    } else {
      @terms is none
    }
}
