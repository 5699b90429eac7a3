// Why a text counts as cut just if something is removed from it, and why a document that loses
// nothing has nothing to request.
part of admission

// Each retained text's parts are retained too, unless it has a passage removed.
spec fn accounts_for_parts(corpus: Corpus, retained: [Retained], removals: [Removal]) -> Bool {
  every kept in retained {
    every inner: Version {
      if holds(corpus, kept.text, inner) {
        keeps(portions(retained), inner) or loses_a_passage(corpus, removals, kept.text, 0)
      }
    }
  }
}

proof fn cut_means_removed(found: Survey, retained: [Retained], removals: [Removal]) {
  spec corpus = found.rules.corpus

  require is_lawful(found.rules, retained)
  require every kept in retained {
    not found.losses.barred.has(kept.text) and kept.is_cut == found.losses.tainted.has(kept.text)
  }

  require every kept in retained {
    every excerpt in contents.excerpts(corpus, kept.text) {
      keeps(portions(retained), kept.text.quoted_in(corpus, excerpt))
        or names(removals, kept.text, excerpt.passage)
    }
  }

  require every removal in removals {
    is_passage(corpus, removal) and not keeps(portions(retained), removal.quoted)
  }

  claim every kept in retained { kept.is_cut == is_abridged(corpus, removals, kept.text) }

  prove every at, text in found.losses.tainted.keys() {
    if keeps(portions(retained), text) { is_abridged(corpus, removals, text) }
  } by {
    tainted_loses_a_passage(found, retained, removals, at)
  }

  prove every kept in retained {
    if not kept.is_cut {
      every depth: Size { not loses_a_passage(corpus, removals, kept.text, depth) }
    }
  } by {
    prove every depth: Size { not loses_a_passage(corpus, removals, kept.text, depth) } by {
      whole_loses_nothing(found.rules, retained, removals, kept.text, depth)
    }
  }
}

// A retained text is tainted by an earlier one, which is either removed from it or retained too.
proof fn tainted_loses_a_passage(
  found: Survey,
  retained: [Retained],
  removals: [Removal],
  at: Int,
) {
  spec corpus = found.rules.corpus
  spec tainted = found.losses.tainted.keys()

  require 0 <= at < tainted.size, keeps(portions(retained), tainted[at])
  require accounts_for_parts(corpus, retained, removals)
  require every kept in retained { not found.losses.barred.has(kept.text) }

  claim any depth in 0..=at { loses_a_passage(corpus, removals, tainted[at], depth) }

  decreases at

  prove every earlier in 0..at {
    if holds(corpus, tainted[at], tainted[earlier])
        and keeps(portions(retained), tainted[earlier]) {
      any depth in 0..=at { loses_a_passage(corpus, removals, tainted[at], depth) }
    }
  } by {
    tainted_loses_a_passage(found, retained, removals, earlier)
    prove every depth in 0..=earlier {
      if loses_a_passage(corpus, removals, tainted[earlier], depth) {
        loses_a_passage(corpus, removals, tainted[at], depth + 1)
      }
    }
  }
}

proof fn whole_loses_nothing(
  rules: Clearance,
  retained: [Retained],
  removals: [Removal],
  text: Version,
  depth: Size,
) {
  require is_lawful(rules, retained), keeps_whole(portions(retained), text)
  require every removal in removals {
    is_passage(rules.corpus, removal) and not keeps(portions(retained), removal.quoted)
  }

  claim not loses_a_passage(rules.corpus, removals, text, depth)
  decreases depth

  if depth > 0 {
    prove every inner: Version {
      if holds(rules.corpus, text, inner) {
        not loses_a_passage(rules.corpus, removals, inner, depth - 1)
      }
    } by {
      whole_loses_nothing(rules, retained, removals, inner, depth - 1)
    }
  }
}

proof fn whole_means_fit(found: Survey, retained: [Retained]) {
  require is_lawful(found.rules, retained), keeps(portions(retained), found.root)
  require every kept in retained {
    every excerpt in contents.excerpts(found.rules.corpus, kept.text) {
      keeps(portions(retained), kept.text.quoted_in(found.rules.corpus, excerpt))
    }
  }

  claim found.unfit.is_empty()

  texts = retained.map(kept => kept.text)
  prove every text: Version { texts.has(text) == keeps(portions(retained), text) }
  contents.has_all_rooted(found.rules.corpus, found.root, texts, found.texts)
  prove every kept in retained { not found.unfit.has(kept.text) }
}
