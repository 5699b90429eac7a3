// Attribution lists. An Acknowledgment is the words that a grant asks for. A Credit is one line of
// a list, with a source and the acknowledgments that it's owed. A Tally gathers the credits.
import ./clearance { Clearance }
import ./corpus { Acknowledgment }
import ./survey { Retained }

part proofs/attribution

// The text is from this source, and a license that it's published under needs attribution.
pub spec fn owes_attribution(rules: Clearance, kept: Retained, source: Str) -> Bool {
  opaque

  rules.corpus.works.get(kept.text.work) is some(work)
    and work.source == source
    and any name in kept.licenses {
      rules.corpus.licenses.get(name) is some(license) and license.needs_attribution
    }
}

// The text is from this source, and relies on the grant that asks for this.
pub spec fn is_owed(rules: Clearance, kept: Retained, source: Str, asked: Acknowledgment) -> Bool {
  rules.corpus.works.get(kept.text.work) is some(work)
    and work.source == source
    and any name in kept.licenses { rules.supplies(asked.grant, name, kept.portion().changes()) }
}

pub spec fn owes_acknowledgment(rules: Clearance, kept: Retained, source: Str, words: Str) -> Bool {
  any asked in rules.corpus.acknowledgments_for(kept.text.work) {
    asked.words == words and is_owed(rules, kept, source, asked)
  }
}

// The text gives its source a place in the list, for either of those reasons.
pub spec fn owes_credit(rules: Clearance, kept: Retained, source: Str) -> Bool {
  owes_attribution(rules, kept, source)
    or any words: Text { owes_acknowledgment(rules, kept, source, words) }
}

// A source may only be named once, so all of its texts' acknowledgments share one credit.
pub data Credit { source: Text, acknowledgments: List<Text> }

pub fn Credit.line(self) -> Text {
  claim if @acknowledgments.is_empty() { result == @source }
  claim result.starts_with(@source) and every words in @acknowledgments { result.contains(words) }

  prove every words in @acknowledgments {
    (@source.bytes + " (" + @acknowledgments.join("; ") + ")").contains(words)
  } by {
    joining_keeps(@source.bytes + " (", @acknowledgments, "; ", ")", words)
  }

  if @acknowledgments.is_empty() { @source } else { "{@source} ({@acknowledgments.join("; ")})" }
}

// There's one credit for each source that these texts owe anything, and no other. It has each
// acknowledgment that they owe that source once, and no other.
pub spec fn are_due(rules: Clearance, retained: [Retained], credits: [Credit]) -> Bool {
  sources = credits.map(credit => credit.source)
  has_no_repeats(sources)
    and (every source: Text {
      sources.has(source) == any kept in retained { owes_credit(rules, kept, source) }
    })
    and every credit in credits {
      has_no_repeats(credit.acknowledgments) and every words: Text {
        credit.acknowledgments.has(words)
          == any kept in retained { owes_acknowledgment(rules, kept, credit.source, words) }
      }
    }
}

pub spec fn spells_out(lines: [Text], credits: [Credit]) -> Bool {
  (every credit in credits { credit.line() returns _ and lines.has(credit.line()) })
    and every line in lines {
      any credit in credits { credit.line() returns _ and credit.line() == line }
    }
}

pub spec fn is_list_for(rules: Clearance, retained: [Retained], lines: [Text]) -> Bool {
  opaque

  any credits: List<Credit> {
    are_due(rules, retained, credits) and spells_out(lines, credits)
  }
}

// The credits that have been gathered so far, for one document or for a whole edition.
pub data Tally {
  sources: Set<Text> = Set(),

  // For each source, the words that it's owed, and the position of the first grant to ask for them.
  acknowledgments: Map<Text, Map<Text, Int>> = Map(),
}

pub spec fn Tally.acknowledges(self, source: Str, words: Str) -> Bool {
  @acknowledgments.get(source) is some(positions) and positions.has(words)
}

pub spec fn Tally.is_for(self, rules: Clearance, retained: [Retained]) -> Bool {
  (every source: Text {
    @sources.has(source) == any kept in retained { owes_credit(rules, kept, source) }
  })
    and every source: Text, words: Text {
      @acknowledges(source, words)
        == any kept in retained { owes_acknowledgment(rules, kept, source, words) }
    }
}

pub fn Tally.add_all(edit self, rules: Clearance, retained: [Retained]) {
  claim every source: Text {
    @sources.has(source)
      == ((old @sources).has(source) or any kept in retained { owes_credit(rules, kept, source) })
  }

  claim every source: Text, words: Text {
    @acknowledges(source, words)
      == ((old self).acknowledges(source, words)
        or any kept in retained { owes_acknowledgment(rules, kept, source, words) })
  }

  for kept in retained { @add(rules, kept) }
}

fn Tally.add(edit self, rules: Clearance, kept: Retained) {
  claim every source: Text {
    @sources.has(source) == ((old @sources).has(source) or owes_credit(rules, kept, source))
  }

  claim every source: Text, words: Text {
    @acknowledges(source, words)
      == ((old self).acknowledges(source, words) or owes_acknowledgment(rules, kept, source, words))
  }

  id = kept.text.work
  if kept.licenses.any(name => rules.corpus.licenses[name].needs_attribution) {
    @sources.add(rules.corpus.works[id].source)
  }

  spec before = self
  listed = rules.corpus.acknowledgments_for(id)
  for at, asked in listed {
    invariant every source: Text {
      @sources.has(source)
        == (before.sources.has(source)
          or any done in listed[..at] { is_owed(rules, kept, source, done) })
    }

    invariant every source: Text, words: Text {
      @acknowledges(source, words)
        == (before.acknowledges(source, words) or any done in listed[..at] {
          done.words == words and is_owed(rules, kept, source, done)
        })
    }

    // The refs in `kept.grants` wouldn't do, since a grant that isn't needed may share one of them.
    if rules.is_needed(asked.grant, kept.portion().changes(), kept.licenses) {
      @acknowledge(rules.corpus.works[id].source, asked)
    }
  }
}

fn Tally.acknowledge(edit self, owner: Str, asked: Acknowledgment) {
  claim every source: Text {
    @sources.has(source) == ((old @sources).has(source) or source == owner)
  }

  claim every source: Text, words: Text {
    @acknowledges(source, words)
      == ((old self).acknowledges(source, words) or source == owner and words == asked.words)
  }

  @sources.add(owner)
  edit first =
    @acknowledgments.get_or_insert(owner, Map()).get_or_insert(asked.words, asked.position)
  first = min(first, asked.position)
}

pub spec fn Tally.is_met_by(self, credits: [Credit]) -> Bool {
  credits.map(credit => credit.source) == @sources.keys() and every credit in credits {
    has_no_repeats(credit.acknowledgments) and every words: Text {
      credit.acknowledgments.has(words) == @acknowledges(credit.source, words)
    }
  }
}

// Returns the attribution list, with its sources in the order that they were added.
pub fn Tally.into_lines(take self) -> List<Text> {
  claim has_no_repeats(result)
  claim any credits: List<Credit> {
    (old self).is_met_by(credits) and spells_out(result, credits)
  }

  // Without this shortcut, a review of 100,000 documents takes about 5% longer.
  if @acknowledgments.is_empty() {
    spec bare = bare_credits(@sources.keys())
    prove @is_met_by(bare) and spells_out(@sources.keys(), bare)
    return @sources.into_list()
  }

  credits = @sources.keys().map(source => @credit_for(source))
  prove @is_met_by(credits)
  Set.of(credits.map(credit => credit.line())).keys()
}

fn Tally.credit_for(self, source: Str) -> Credit {
  claim result.source == source and has_no_repeats(result.acknowledgments)
  claim every words: Text {
    result.acknowledgments.has(words) == @acknowledges(source, words)
  }

  positions = @acknowledgments.get(source) else return Credit { source, acknowledgments: [] }
  Credit { source, acknowledgments: positions.keys().sorted_by(words => positions[words]) }
}

pub fn list_for(rules: Clearance, retained: [Retained]) -> List<Text> {
  claim has_no_repeats(result) and is_list_for(rules, retained, result)

  var tally = Tally {}
  tally.add_all(rules, retained)
  tally.into_lines()
}

pub spec fn has_no_repeats(sources: [Text]) -> Bool {
  every at, source in sources {
    every earlier in 0..at { sources[earlier] != source }
  }
}
