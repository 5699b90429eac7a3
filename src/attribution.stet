// Attribution lists.
import ./corpus { Corpus }
import ./survey { Retained }

// The text is from this source, and a license that it's published under needs attribution.
pub spec fn owes_credit(corpus: Corpus, kept: Retained, source: Str) -> Bool {
  corpus.works.get(kept.text.work) is some(work)
    and work.source == source
    and any name in kept.licenses {
      corpus.licenses.get(name) is some(license) and license.needs_attribution
    }
}

// Returns the sources that these texts have to credit, in the order that they first appear.
pub fn sources_to_credit(corpus: Corpus, retained: [Retained]) -> List<Text> {
  claim has_no_repeats(result)
  claim every source: Text {
    result.has(source) == any kept in retained { owes_credit(corpus, kept, source) }
  }

  var sources = Set<Text>()
  for at, kept in retained {
    invariant every source: Text {
      sources.has(source) == any done in retained[..at] { owes_credit(corpus, done, source) }
    }

    if kept.licenses.any(name => corpus.licenses[name].needs_attribution) {
      sources.add(corpus.works[kept.text.work].source)
    }
  }

  sources.keys()
}

pub spec fn has_no_repeats(sources: [Text]) -> Bool {
  every at, source in sources {
    every earlier in 0..at { sources[earlier] != source }
  }
}
