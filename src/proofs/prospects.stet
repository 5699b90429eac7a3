// Why no outcome within reach is better than the one that's found.
part of prospects

spec fn is_hopeless(rules: Clearance, goal: Portion, given_up: Set<Text>) -> Bool {
  given_up.has(goal.text.work) or not is_attainable(rules, goal)
}

// A text is tainted by any part, and barred by its original.
spec fn spreads_outward(found: Survey, tainted: Set<Version>, barred: Set<Version>) -> Bool {
  (every text in barred { tainted.has(text) }) and every outer in found.texts {
    every inner: Version {
      (not holds(found.rules.corpus, outer, inner) or tainted.has(outer) or not tainted.has(inner))
        and (not translates(found.rules.corpus, outer, inner)
          or barred.has(outer)
          or not barred.has(inner))
    }
  }
}

spec fn is_unavoidable(rules: Clearance, tainted: Set<Version>, barred: Set<Version>) -> Bool {
  opaque

  every other: List<Portion> {
    if is_within_reach(rules, other) {
      (every text in barred { not keeps(other, text) })
        and every text in tainted { not keeps_whole(other, text) }
    }
  }
}

spec fn carries_into_translation(found: Survey, tainted: Set<Version>) -> Bool {
  every text in found.texts {
    if tainted.has(text) and found.texts.has(text.in_translation()) {
      tainted.has(text.in_translation())
    }
  }
}

proof fn hopeless_means_setback(rules: Clearance, goal: Portion, given_up: Set<Text>) {
  require is_hopeless(rules, goal, given_up), every id in given_up { is_lost(rules.corpus, id) }
  claim not has_no_setbacks(rules)
}

proof fn nothing_does_better(
  rules: Clearance,
  given_up: Set<Text>,
  hopeless: [Version],
  links: [Link],
  tainted: Set<Version>,
  stuck: [Version],
  translations: [Link],
  barred: Set<Version>,
) {
  require every id in given_up { is_lost(rules.corpus, id) }
  require all_lead_to(tainted.keys(), hopeless, links),
    all_lead_to(barred.keys(), stuck, translations)
  require every text in hopeless {
    is_hopeless(rules, Portion { text, is_cut: false }, given_up)
  }

  require every text in stuck {
    tainted.has(text) and is_hopeless(rules, Portion { text, is_cut: true }, given_up)
  }

  require every link in links { holds(rules.corpus, link.outer, link.inner) }
  require every link in translations { translates(rules.corpus, link.outer, link.inner) }
  claim is_unavoidable(rules, tainted, barred)

  prove every other: List<Portion> {
    if is_within_reach(rules, other) {
      (every text in barred { not keeps(other, text) })
        and every text in tainted { not keeps_whole(other, text) }
    }
  } by {
    tainted_is_never_whole(rules.corpus, other, tainted.keys(), hopeless, links)
    barred_is_never_kept(rules.corpus, other, barred.keys(), stuck, translations)
  }
}

proof fn tainted_is_never_whole(
  corpus: Corpus,
  goals: [Portion],
  tainted: [Version],
  hopeless: [Version],
  links: [Link],
) {
  require is_outcome(corpus, goals), all_lead_to(tainted, hopeless, links)
  require every text in hopeless { not keeps_whole(goals, text) }
  require every link in links { holds(corpus, link.outer, link.inner) }
  claim every text in tainted { not keeps_whole(goals, text) }

  uncut = goals.filter(goal => not goal.is_cut).map(goal => goal.text)
  prove every text: Version { uncut.has(text) == keeps_whole(goals, text) }
  stays_clear(uncut, tainted, hopeless, links)
}

proof fn barred_is_never_kept(
  corpus: Corpus,
  goals: [Portion],
  barred: [Version],
  stuck: [Version],
  translations: [Link],
) {
  require is_outcome(corpus, goals), all_lead_to(barred, stuck, translations)
  require every text in stuck { not keeps(goals, text) }
  require every link in translations { translates(corpus, link.outer, link.inner) }
  claim every text in barred { not keeps(goals, text) }

  stays_clear(goals.map(goal => goal.text), barred, stuck, translations)
}

// The texts whose translations are untainted hold only others like them, and none is hopeless.
proof fn translation_is_tainted_too(
  found: Survey,
  given_up: Set<Text>,
  hopeless: [Version],
  links: [Link],
  tainted: Set<Version>,
) {
  spec rules = found.rules

  require all_lead_to(tainted.keys(), hopeless, links)
  require every text: Version {
    hopeless.has(text)
      == (found.unfit.has(text) and is_hopeless(rules, Portion { text, is_cut: false }, given_up))
  }

  require every text in hopeless { tainted.has(text) }
  require every link in links { holds(rules.corpus, link.outer, link.inner) }
  require every outer in found.texts {
    every inner: Version {
      if holds(rules.corpus, outer, inner) and tainted.has(inner) { tainted.has(outer) }
    }
  }

  claim carries_into_translation(found, tainted)

  clear = found.texts.filter(
    text => found.texts.has(text.in_translation()) and not tainted.has(text.in_translation())
  )
  prove every text in hopeless { not clear.has(text) } by { translating_is_harder(rules, text) }
  prove every link in links {
    holds(rules.corpus, link.outer.in_translation(), link.inner.in_translation())
  }

  stays_clear(clear, tainted.keys(), hopeless, links)
}

proof fn translating_is_harder(rules: Clearance, text: Version) {
  spec written = Portion { text, is_cut: false }
  spec translated = Portion { text: text.in_translation(), is_cut: false }

  claim if cannot_be_cleared(rules, written) { cannot_be_cleared(rules, translated) }
  claim if is_attainable(rules, translated) { is_attainable(rules, written) }
}

pub proof fn whole_is_best(found: Survey, goals: [Portion]) {
  require goals.size == found.texts.size
  require every at, goal in goals { goal.text == found.texts[at] and not goal.is_cut }
  claim is_best(found.rules, found.root, goals) and are_goals_in(found, goals)
  claim every text in found.texts { keeps_whole(goals, text) }

  prove goals.map(goal => goal.text) == found.texts
  prove every at, text in found.texts { goals[at].text == text and keeps_whole(goals, text) }
}

proof fn remainder_is_best(
  found: Survey,
  tainted: Set<Version>,
  barred: Set<Version>,
  goals: [Portion],
) {
  spec corpus = found.rules.corpus

  require spreads_outward(found, tainted, barred), is_unavoidable(found.rules, tainted, barred)
  require keeps(goals, found.root), is_rooted(corpus, found.root, goals.map(goal => goal.text))
  require every goal in goals {
    found.texts.has(goal.text)
      and not barred.has(goal.text)
      and goal.is_cut == tainted.has(goal.text)
  }

  require every goal in goals {
    every inner: Version {
      if holds(corpus, goal.text, inner) { keeps(goals, inner) or barred.has(inner) }
    }
  }

  claim is_best(found.rules, found.root, goals)

  prove is_outcome(corpus, goals)
}
