// Why no outcome within reach is better than the one that's found.
part of prospects

spec fn is_hopeless(rules: Clearance, goal: Portion, given_up: Set<Text>) -> Bool {
  given_up.has(goal.text.work) or not is_attainable(rules, goal)
}

spec fn is_unavoidable(rules: Clearance, lost: Losses) -> Bool {
  opaque

  every other: List<Portion> {
    if is_within_reach(rules, other) { lost.are_borne_by(other) }
  }
}

spec fn carries_into_translation(found: Survey, tainted: Set<Version>) -> Bool {
  every text in found.texts {
    if tainted.has(text) and found.texts.has(text.in_translation()) {
      tainted.has(text.in_translation())
    }
  }
}

proof fn hopeless_means_setback(rules: Clearance, goal: Portion, given_up: Set<Text>) {
  require is_hopeless(rules, goal, given_up), every id in given_up { is_lost(rules.corpus, id) }
  claim not has_no_setbacks(rules)
}

proof fn nothing_does_better(
  rules: Clearance,
  given_up: Set<Text>,
  hopeless: [Version],
  lost: Losses,
) {
  require every id in given_up { is_lost(rules.corpus, id) }
  require every text in hopeless {
    is_hopeless(rules, Portion { text, is_cut: false }, given_up)
  }

  require every text in lost.stuck { is_hopeless(rules, Portion { text, is_cut: true }, given_up) }
  require lost.follow_from(rules.corpus, hopeless)
  claim is_unavoidable(rules, lost)
}

// The texts whose translations are untainted hold only others like them, and none is hopeless.
proof fn translation_is_tainted_too(
  found: Survey,
  given_up: Set<Text>,
  hopeless: [Version],
  lost: Losses,
) {
  spec rules = found.rules

  require every text: Version {
    hopeless.has(text)
      == (found.unfit.has(text) and is_hopeless(rules, Portion { text, is_cut: false }, given_up))
  }

  require every text in hopeless { lost.tainted.has(text) }
  require are_tainted_by(rules.corpus, lost.tainted.keys(), hopeless)
  require lost.have_spread(rules.corpus, found.texts)

  claim carries_into_translation(found, lost.tainted)

  clear = found.texts.filter(
    text => found.texts.has(text.in_translation()) and not lost.tainted.has(text.in_translation())
  )
  prove every text in hopeless { not clear.has(text) } by { translating_is_harder(rules, text) }
  prove every outer: Version, inner: Version {
    if holds(rules.corpus, outer, inner) {
      holds(rules.corpus, outer.in_translation(), inner.in_translation())
    }
  }

  losses.stays_untainted(rules.corpus, clear, lost.tainted.keys(), hopeless)
}

proof fn translating_is_harder(rules: Clearance, text: Version) {
  spec written = Portion { text, is_cut: false }
  spec translated = Portion { text: text.in_translation(), is_cut: false }

  claim if cannot_be_cleared(rules, written) { cannot_be_cleared(rules, translated) }
  claim if is_attainable(rules, translated) { is_attainable(rules, written) }
}

pub proof fn whole_is_best(found: Survey, goals: [Portion]) {
  require goals.size == found.texts.size
  require every at, goal in goals { goal.text == found.texts[at] and not goal.is_cut }
  claim is_best(found.rules, found.root, goals) and are_goals_in(found, goals)
  claim every text in found.texts { keeps_whole(goals, text) }

  prove goals.map(goal => goal.text) == found.texts
  prove every at, text in found.texts { goals[at].text == text and keeps_whole(goals, text) }
}

proof fn remainder_is_best(found: Survey, lost: Losses, goals: [Portion]) {
  require is_unavoidable(found.rules, lost), carries_into_translation(found, lost.tainted)
  require if lost.barred.has(found.root) {
    goals.is_empty()
  } else {
    found.is_left_with(lost, goals) and is_outcome(found.rules.corpus, goals)
  }

  claim is_best(found.rules, found.root, goals) and are_goals_in(found, goals)
}
