// Why requests are enough, and why none is needless.
part of requests

spec fn is_expected_gap(rules: Clearance, goal: Portion, name: Str, gap: Gap) -> Bool {
  gap.license == name
    and if rules.corpus.licenses.get(name) is some(license) {
      rules.is_gap(gap, goal.text.work, license, goal.changes())
    } else {
      is_closed(gap)
    }
}

spec fn is_closed(gap: Gap) -> Bool {
  gap.missing_permissions.is_empty() and gap.unmet_obligations.is_empty()
}

// What `asks` has worked out by the time that it returns.
spec fn is_worked_out(
  rules: Clearance,
  goal: Portion,
  terms: Terms,
  gaps: Map<Text, Gap>,
  usable: [Text],
  extended: [Text],
  wanted: [Ask],
) -> Bool {
  rules.corpus.works.get(goal.text.work) is some(work)
    and work.terms is some(stated)
    and stated == terms
    and (every name: Text { gaps.has(name) == terms.mentions(name) })
    and (every name, gap in gaps { is_expected_gap(rules, goal, name, gap) })
    and (every name: Text {
      usable.has(name) == (gaps.get(name) is some(gap) and is_closed(gap))
    })
    and (every name in extended {
      not usable.has(name) and gaps.get(name) is some(gap) and wanted.has(:exception(gap))
    })
    and (every name, _ in gaps {
      rules.corpus.licenses.has(name) or wanted.has(:license_entry(name))
    })
    and every ask in wanted {
      match ask {
        :license_entry(name) => gaps.has(name) and not rules.corpus.licenses.has(name)
        :exception(gap) => extended.has(gap.license) and gaps.get(gap.license) == gap
        :listing | :terms => false
      }
    }
}

proof fn asks_are_enough(
  rules: Clearance,
  goal: Portion,
  terms: Terms,
  gaps: Map<Text, Gap>,
  usable: [Text],
  extended: [Text],
  wanted: [Ask],
) {
  require is_worked_out(rules, goal, terms, gaps, usable, extended, wanted)
  require terms.is_met_by(usable + extended)
  claim would_clear(rules, goal, wanted)

  prove every name, gap in gaps {
    if usable.has(name) or extended.has(name) { would_suit(rules, goal, wanted, name) }
  } by {
    prove is_expected_gap(rules, goal, name, gap)
  }

  licenses = gaps.keys().filter(name => usable.has(name) or extended.has(name))

  // These steps keep the search short.
  prove every name in usable { licenses.has(name) }
  prove every name in extended { gaps.keys().has(name) and licenses.has(name) }
  more_is_enough(terms, usable + extended, licenses)
  prove every name in licenses { gaps.has(name) and would_suit(rules, goal, wanted, name) }
}

proof fn asks_are_needed(
  rules: Clearance,
  goal: Portion,
  terms: Terms,
  gaps: Map<Text, Gap>,
  usable: [Text],
  extended: [Text],
  wanted: [Ask],
) {
  require is_worked_out(rules, goal, terms, gaps, usable, extended, wanted)
  require every name in extended { is_essential(terms, usable + extended, name) }
  claim needs_all(rules, goal, wanted)

  prove every ask in wanted { not covers([], ask) }
  prove every granted: List<Ask> {
    if would_clear(rules, goal, granted) and every ask in granted { covers(wanted, ask) } {
      every ask in wanted { covers(granted, ask) }
    }
  } by {
    prove every name, gap in gaps {
      if would_suit(rules, goal, granted, name) {
        covers(granted, :exception(gap)) and (usable + extended).has(name)
      }
    } by {
      prove covers(granted, :exception(gap))
      prove covers(wanted, :exception(gap))
      prove if gap.missing_permissions.first() is some(word) { permits(wanted, name, word) }
      prove if gap.unmet_obligations.first() is some(word) { waives(wanted, name, word) }
    }

    prove every name in extended { would_suit(rules, goal, granted, name) }
  }
}

// The requests are about these texts alone, and are just enough for each.
spec fn are_for(rules: Clearance, goals: [Portion], requests: [Request]) -> Bool {
  (every goal in goals {
    would_clear(rules, goal, asks_about(requests, goal.text.work))
      and needs_all(rules, goal, asks_about(requests, goal.text.work))
  })
    and every request in requests {
      any goal in goals { goal.text.work == request.work }
    }
}

proof fn adding_a_work(requests: [Request], more: [Request], work: Text, wanted: [Ask]) {
  require every request in requests { request.work != work }
  require more.size == wanted.size
  require every at, request in more { request.work == work and request.ask == wanted[at] }
  claim asks_about(requests + more, work) == wanted
  claim every other: Text {
    other == work or asks_about(requests + more, other) == asks_about(requests, other)
  }

  prove requests.filter(request => request.work == work).size == 0
}

spec fn have_distinct_texts(goals: [Portion]) -> Bool {
  every at, goal in goals {
    every earlier in 0..at { goals[earlier].text != goal.text }
  }
}

spec fn have_distinct_works(goals: [Portion]) -> Bool {
  every at, goal in goals {
    every earlier in 0..at { goals[earlier].text.work != goal.text.work }
  }
}

proof fn one_version_will_do(
  found: Survey,
  best: [Portion],
  wanting: [Portion],
  needed: [Request],
) {
  spec rules = found.rules

  require are_goals_in(found, best), are_for(rules, wanting, needed)
  require every goal in wanting { best.has(goal) }
  require every goal in best {
    wanting.has(goal)
      or keeps(wanting, goal.text.in_translation())
      or not cannot_be_cleared(rules, goal)
  }

  claim are_just_enough(rules, best, needed)

  prove every goal in best { would_clear(rules, goal, asks_about(needed, goal.text.work)) } by {
    fit_needs_nothing(rules, goal, asks_about(needed, goal.text.work))
    prove every other in wanting {
      if other.text == goal.text.in_translation() {
        would_clear(rules, goal, asks_about(needed, goal.text.work))
      }
    } by {
      translating_needs_more(rules, goal, other, asks_about(needed, goal.text.work))
    }
  }
}

proof fn fit_needs_nothing(rules: Clearance, goal: Portion, granted: [Ask]) {
  claim cannot_be_cleared(rules, goal) or would_clear(rules, goal, granted)
}

proof fn unfit_needs_something(rules: Clearance, goal: Portion, granted: [Ask]) {
  require cannot_be_cleared(rules, goal), would_clear(rules, goal, granted)
  claim granted.size > 0
}

proof fn translating_needs_more(
  rules: Clearance,
  goal: Portion,
  translated: Portion,
  granted: [Ask],
) {
  require translated.text == goal.text.in_translation(), translated.is_cut or not goal.is_cut
  require would_clear(rules, translated, granted)
  claim would_clear(rules, goal, granted)
}

proof fn aims_well(found: Survey, best: [Portion], needed: [Request], requests: [Request]) {
  spec rules = found.rules

  require is_best(rules, found.root, best), are_just_enough(rules, best, needed)
  require stand_for(rules.corpus, requests, needed)
  require if has_no_setbacks(rules) {
    every text in found.texts { keeps_whole(best, text) }
  }

  claim aim_at_the_best(rules, found.root, requests)
  claim if has_no_setbacks(rules) and requests.is_empty() { found.unfit.is_empty() }

  if has_no_setbacks(rules) and requests.is_empty() {
    prove every goal in best { not cannot_be_cleared(rules, goal) } by {
      if cannot_be_cleared(rules, goal) {
        unfit_needs_something(rules, goal, asks_about(needed, goal.text.work))
      }
    }

    prove every text in found.texts { not found.unfit.has(text) }
  }
}

proof fn fit_needs_no_requests(found: Survey) {
  require found.unfit.is_empty()
  claim aim_at_the_best(found.rules, found.root, [])

  best = found.texts.map(text => Portion { text, is_cut: false })
  prospects.whole_is_best(found, best)
  one_version_will_do(found, best, [], [])
}
