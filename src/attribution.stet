// Attribution lists.
import ./clearance { Changes, Clearance }
import ./survey { Retained }

// The text is from this source, and a license that it's published under needs attribution.
pub spec fn owes_credit(rules: Clearance, kept: Retained, source: Str) -> Bool {
  rules.corpus.works.get(kept.text.work) is some(work)
    and work.source == source
    and any name in kept.licenses {
      rules.corpus.licenses.get(name) is some(license) and license.needs_attribution
    }
}

// The text is from this source, and relies on a grant that has this acknowledgment.
pub spec fn owes_thanks(rules: Clearance, kept: Retained, source: Str, words: Str) -> Bool {
  changes = Changes { is_translated: kept.text.is_translated, is_cut: kept.is_cut }
  rules.corpus.works.get(kept.text.work) is some(work)
    and work.source == source
    and any asked in rules.corpus.acknowledgments_for(kept.text.work) {
      asked.words == words
        and any name in kept.licenses { rules.supplies(asked.grant, name, changes) }
    }
}

// One entry of an attribution list.
pub data Credit { source: Text, acknowledgments: List<Text> }

pub fn Credit.line(self) -> Text {
  if @acknowledgments.is_empty() { @source } else { "{@source} ({@acknowledgments.join("; ")})" }
}

// There's one credit for each source that these texts owe anything, and no other. It has each
// acknowledgment that they owe that source once, and no other.
pub spec fn are_due(rules: Clearance, retained: [Retained], credits: [Credit]) -> Bool {
  sources = credits.map(credit => credit.source)
  has_no_repeats(sources)
    and (every source: Text {
      sources.has(source) == any kept in retained {
        owes_credit(rules, kept, source)
          or any words: Text { owes_thanks(rules, kept, source, words) }
      }
    })
    and every credit in credits {
      has_no_repeats(credit.acknowledgments) and every words: Text {
        credit.acknowledgments.has(words)
          == any kept in retained { owes_thanks(rules, kept, credit.source, words) }
      }
    }
}

pub spec fn spells_out(lines: [Text], credits: [Credit]) -> Bool {
  (every credit in credits { credit.line() returns _ and lines.has(credit.line()) })
    and every line in lines {
      any credit in credits { credit.line() returns _ and credit.line() == line }
    }
}

pub spec fn is_list_for(rules: Clearance, retained: [Retained], lines: [Text]) -> Bool {
  any credits: List<Credit> {
    are_due(rules, retained, credits) and spells_out(lines, credits)
  }
}

// What some texts owe between them, whether they're one document's or a whole edition's.
pub data Dues { sources: Set<Text> = Set(), thanks: Set<Thanks> = Set() }

// An acknowledgment that's owed to a source, and where its grant is among the catalog's answers.
pub data Thanks { source: Text, words: Text, position: Int }

pub fn Dues.add(edit self, rules: Clearance, kept: Retained) {
  id = kept.text.work
  if kept.licenses.any(name => rules.corpus.licenses[name].needs_attribution) {
    @sources.add(rules.corpus.works[id].source)
  }

  // The refs in `kept.grants` wouldn't do, since a grant that isn't needed may share one of them.
  changes = Changes { is_translated: kept.text.is_translated, is_cut: kept.is_cut }
  for asked in rules.corpus.acknowledgments_for(id) {
    if rules.is_needed(asked.grant, changes, kept.licenses) {
      source = rules.corpus.works[id].source
      @sources.add(source)
      @thanks.add(Thanks { source, words: asked.words, position: asked.position })
    }
  }
}

// Returns the attribution list, with its sources in the order that they were added. A source may
// only be named once, so all of its texts' acknowledgments share one line.
pub fn Dues.lines(self) -> List<Text> {
  if @thanks.is_empty() { return @sources.keys() }
  Set.of(@credits().map(credit => credit.line())).keys()
}

fn Dues.credits(self) -> List<Credit> {
  by_source = @thanks.keys().sorted_by(owed => owed.position).group_by(owed => owed.source)
  @sources.keys().map(source => {
    group = by_source.get(source) else return Credit { source, acknowledgments: [] }
    Credit { source, acknowledgments: Set.of(group.map(owed => owed.words)).keys() }
  })
}

pub fn list_for(rules: Clearance, retained: [Retained]) -> List<Text> {
  claim has_no_repeats(result) and is_list_for(rules, retained, result)

  var dues = Dues {}
  for kept in retained { dues.add(rules, kept) }
  dues.lines()
}

pub spec fn has_no_repeats(sources: [Text]) -> Bool {
  every at, source in sources {
    every earlier in 0..at { sources[earlier] != source }
  }
}
