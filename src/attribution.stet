// Attribution lists.
import ./clearance { Clearance }
import ./survey { Retained }

part proofs/attribution

// The text is from this source, and a license that it's published under needs attribution.
pub spec fn owes_credit(rules: Clearance, kept: Retained, source: Str) -> Bool {
  opaque

  rules.corpus.works.get(kept.text.work) is some(work)
    and work.source == source
    and any name in kept.licenses {
      rules.corpus.licenses.get(name) is some(license) and license.needs_attribution
    }
}

// The text is from this source, and relies on a grant that has this acknowledgment.
pub spec fn owes_thanks(rules: Clearance, kept: Retained, source: Str, words: Str) -> Bool {
  changes = kept.portion().changes()
  rules.corpus.works.get(kept.text.work) is some(work)
    and work.source == source
    and any asked in rules.corpus.acknowledgments_for(kept.text.work) {
      asked.words == words
        and any name in kept.licenses { rules.supplies(asked.grant, name, changes) }
    }
}

pub spec fn owes_mention(rules: Clearance, kept: Retained, source: Str) -> Bool {
  owes_credit(rules, kept, source) or any words: Text { owes_thanks(rules, kept, source, words) }
}

// One entry of an attribution list.
pub data Credit { source: Text, acknowledgments: List<Text> }

pub fn Credit.line(self) -> Text {
  claim if @acknowledgments.is_empty() { result == @source }
  claim result.starts_with(@source) and every words in @acknowledgments { result.contains(words) }

  prove every words in @acknowledgments {
    (@source.bytes + " (" + @acknowledgments.join("; ") + ")").contains(words)
  } by {
    joining_keeps(@source.bytes + " (", @acknowledgments, "; ", ")", words)
  }

  if @acknowledgments.is_empty() { @source } else { "{@source} ({@acknowledgments.join("; ")})" }
}

// There's one credit for each source that these texts owe anything, and no other. It has each
// acknowledgment that they owe that source once, and no other.
pub spec fn are_due(rules: Clearance, retained: [Retained], credits: [Credit]) -> Bool {
  sources = credits.map(credit => credit.source)
  has_no_repeats(sources)
    and (every source: Text {
      sources.has(source) == any kept in retained { owes_mention(rules, kept, source) }
    })
    and every credit in credits {
      has_no_repeats(credit.acknowledgments) and every words: Text {
        credit.acknowledgments.has(words)
          == any kept in retained { owes_thanks(rules, kept, credit.source, words) }
      }
    }
}

pub spec fn spells_out(lines: [Text], credits: [Credit]) -> Bool {
  (every credit in credits { credit.line() returns _ and lines.has(credit.line()) })
    and every line in lines {
      any credit in credits { credit.line() returns _ and credit.line() == line }
    }
}

pub spec fn is_list_for(rules: Clearance, retained: [Retained], lines: [Text]) -> Bool {
  opaque

  any credits: List<Credit> {
    are_due(rules, retained, credits) and spells_out(lines, credits)
  }
}

// What some texts owe between them, whether they're one document's or a whole edition's.
pub data Dues { sources: Set<Text> = Set(), thanks: Set<Thanks> = Set() }

// An acknowledgment that's owed to a source, and where its grant is among the catalog's answers.
pub data Thanks { source: Text, words: Text, position: Int }

spec fn has_thanks(thanks: [Thanks], source: Str, words: Str) -> Bool {
  any owed in thanks { owed.source == source and owed.words == words }
}

pub spec fn Dues.has_thanks(self, source: Str, words: Str) -> Bool {
  has_thanks(@thanks.keys(), source, words)
}

pub spec fn Dues.are_for(self, rules: Clearance, retained: [Retained]) -> Bool {
  (every source: Text {
    @sources.has(source) == any kept in retained { owes_mention(rules, kept, source) }
  })
    and every source: Text, words: Text {
      @has_thanks(source, words) == any kept in retained { owes_thanks(rules, kept, source, words) }
    }
}

pub fn Dues.add_all(edit self, rules: Clearance, retained: [Retained]) {
  claim every source: Text {
    @sources.has(source)
      == ((old @sources).has(source) or any kept in retained { owes_mention(rules, kept, source) })
  }

  claim every source: Text, words: Text {
    @has_thanks(source, words)
      == ((old self).has_thanks(source, words)
        or any kept in retained { owes_thanks(rules, kept, source, words) })
  }

  for kept in retained { @add(rules, kept) }
}

fn Dues.add(edit self, rules: Clearance, kept: Retained) {
  claim every source: Text {
    @sources.has(source) == ((old @sources).has(source) or owes_mention(rules, kept, source))
  }

  claim every source: Text, words: Text {
    @has_thanks(source, words)
      == ((old self).has_thanks(source, words) or owes_thanks(rules, kept, source, words))
  }

  if kept.licenses.any(name => rules.corpus.licenses[name].needs_attribution) {
    @sources.add(rules.corpus.works[kept.text.work].source)
  }

  thanks = thanks_for(rules, kept)
  prove every owed in thanks { owes_thanks(rules, kept, owed.source, owed.words) }
  spec before = self
  for at, owed in thanks {
    invariant every source: Text {
      @sources.has(source)
        == (before.sources.has(source) or any done in thanks[..at] { done.source == source })
    }

    invariant every each: Thanks {
      @thanks.has(each) == (before.thanks.has(each) or thanks[..at].has(each))
    }

    @sources.add(owed.source)
    @thanks.add(owed)
  }
}

// The refs in `kept.grants` wouldn't do, since a grant that isn't needed may share one of them.
fn thanks_for(rules: Clearance, kept: Retained) -> List<Thanks> {
  claim every source: Text, words: Text {
    has_thanks(result, source, words) == owes_thanks(rules, kept, source, words)
  }

  id = kept.text.work
  changes = kept.portion().changes()
  rules.corpus.acknowledgments_for(id).filter_map(asked => {
    if not rules.is_needed(asked.grant, changes, kept.licenses) { return none }
    Thanks { source: rules.corpus.works[id].source, words: asked.words, position: asked.position }
  })
}

// Returns the attribution list, with its sources in the order that they were added. A source may
// only be named once, so all of its texts' acknowledgments share one line.
pub fn Dues.lines(self) -> List<Text> {
  claim has_no_repeats(result)
  claim any credits: List<Credit> { @are_met_by(credits) and spells_out(result, credits) }

  if @thanks.is_empty() {
    spec bare = bare_credits(@sources.keys())
    prove @are_met_by(bare) and spells_out(@sources.keys(), bare)
    return @sources.keys()
  }

  Set.of(@credits().map(credit => credit.line())).keys()
}

pub spec fn Dues.are_met_by(self, credits: [Credit]) -> Bool {
  credits.map(credit => credit.source) == @sources.keys() and every credit in credits {
    has_no_repeats(credit.acknowledgments) and every words: Text {
      credit.acknowledgments.has(words) == @has_thanks(credit.source, words)
    }
  }
}

fn Dues.credits(self) -> List<Credit> {
  claim @are_met_by(result)

  listed = @thanks.keys().sorted_by(owed => owed.position)
  prove every source: Text, words: Text {
    has_thanks(listed, source, words) == @has_thanks(source, words)
  }

  by_source = listed.group_by(owed => owed.source)
  prove every owed in listed {
    by_source.get(owed.source) is some(group) and group.has(owed)
  }

  prove every source, group in by_source {
    every owed in group { owed.source == source and listed.has(owed) }
  }

  @sources.keys().map(source => credit_for(source, by_source))
}

fn credit_for(source: Str, by_source: Map<Text, List<Thanks>>) -> Credit {
  claim result.source == source and has_no_repeats(result.acknowledgments)
  claim every words: Text {
    result.acknowledgments.has(words)
      == (by_source.get(source) is some(group) and any owed in group { owed.words == words })
  }

  group = by_source.get(source) else return Credit { source, acknowledgments: [] }
  Credit { source, acknowledgments: Set.of(group.map(owed => owed.words)).keys() }
}

pub fn list_for(rules: Clearance, retained: [Retained]) -> List<Text> {
  claim has_no_repeats(result) and is_list_for(rules, retained, result)

  var dues = Dues {}
  dues.add_all(rules, retained)
  dues.lines()
}

pub spec fn has_no_repeats(sources: [Text]) -> Bool {
  every at, source in sources {
    every earlier in 0..at { sources[earlier] != source }
  }
}
