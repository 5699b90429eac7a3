// Why a list is right whichever way it's gathered, and why a line loses no acknowledgment.
part of attribution

pub spec fn bare_credits(sources: [Text]) -> [Credit] {
  sources.map(source => Credit { source, acknowledgments: [] })
}

pub proof fn met_tally_makes_the_list(
  tally: Tally,
  rules: Clearance,
  retained: [Retained],
  lines: [Text],
) {
  require tally.is_for(rules, retained)
  require any credits: List<Credit> { tally.is_met_by(credits) and spells_out(lines, credits) }
  claim is_list_for(rules, retained, lines)
}

// The lines are exactly the sources of the texts whose licenses need attribution.
pub spec fn has_just_sources(rules: Clearance, retained: [Retained], lines: [Text]) -> Bool {
  every source: Text {
    lines.has(source) == any kept in retained { owes_attribution(rules, kept, source) }
  }
}

pub proof fn plain_list_is_sources(rules: Clearance, retained: [Retained], lines: [Text]) {
  require rules.corpus.acknowledgments.is_empty(), is_list_for(rules, retained, lines)
  claim has_just_sources(rules, retained, lines)

  prove every credits: List<Credit> {
    if are_due(rules, retained, credits) and spells_out(lines, credits) {
      has_just_sources(rules, retained, lines)
    }
  } by {
    prove every credit in credits { credit.acknowledgments.is_empty() } by {
      prove if credit.acknowledgments.first() is some(words) {
        not credit.acknowledgments.has(words)
      }
    }
  }
}

proof fn joining_keeps(head: [u8], parts: [[u8]], separator: [u8], tail: [u8], wanted: [u8]) {
  require parts.has(wanted)
  claim (head + parts.join(separator) + tail).contains(wanted)
  decreases parts.size

  last = parts[parts.size - 1]
  whole = head + parts.join(separator) + tail
  if last == wanted {
    prove appears_at(whole, wanted, whole.size - tail.size - wanted.size)
  } else {
    others = parts[..parts.size - 1]
    joining_keeps(head, others, separator, separator + last + tail, wanted)
  }
}
