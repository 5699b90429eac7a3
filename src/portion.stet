// A text as it would be published, whole or cut, and which of those can be published together.
import ./clearance { Changes }
import ./contents { Version, holds, translates }
import ./corpus { Corpus }

// A text that's kept, and whether anything is removed from it, at any depth.
pub data Portion { text: Version, is_cut: Bool }

pub fn Portion.changes(self) -> Changes {
  // The code and its claims both call this, so a slip here would otherwise go unnoticed.
  claim result.is_translated == @text.is_translated and result.is_cut == @is_cut

  Changes { is_translated: @text.is_translated, is_cut: @is_cut }
}

pub spec fn keeps(portions: [Portion], text: Version) -> Bool {
  any kept in portions { kept.text == text }
}

pub spec fn keeps_whole(portions: [Portion], text: Version) -> Bool {
  any kept in portions { kept.text == text and not kept.is_cut }
}

// Each text comes with any original that it translates, and unless it's cut, with the whole of all
// its parts.
pub spec fn is_outcome(corpus: Corpus, portions: [Portion]) -> Bool {
  every kept in portions {
    every inner: Version {
      (not translates(corpus, kept.text, inner) or keeps(portions, inner))
        and (kept.is_cut or not holds(corpus, kept.text, inner) or keeps_whole(portions, inner))
    }
  }
}
