// Why requests are enough, and why none is needless.
part of requests

spec fn is_expected_gap(rules: Clearance, text: Version, name: Str, gap: Gap) -> Bool {
  gap.license == name
    and if rules.corpus.licenses.get(name) is some(license) {
      rules.is_gap(gap, text.work, license, Changes { is_translated: text.is_translated })
    } else {
      is_closed(gap)
    }
}

spec fn is_closed(gap: Gap) -> Bool {
  gap.missing_permissions.is_empty() and gap.unmet_obligations.is_empty()
}

// What `asks` has worked out by the time that it returns.
spec fn is_worked_out(
  rules: Clearance,
  text: Version,
  terms: Terms,
  gaps: Map<Text, Gap>,
  usable: [Text],
  extended: [Text],
  wanted: [Ask],
) -> Bool {
  rules.corpus.works.get(text.work) is some(work)
    and work.terms is some(stated)
    and stated == terms
    and (every name: Text { gaps.has(name) == terms.mentions(name) })
    and (every name, gap in gaps { is_expected_gap(rules, text, name, gap) })
    and (every name: Text {
      usable.has(name) == (gaps.get(name) is some(gap) and is_closed(gap))
    })
    and (every name in extended {
      not usable.has(name) and gaps.get(name) is some(gap) and wanted.has(:exception(gap))
    })
    and (every name, _ in gaps {
      rules.corpus.licenses.has(name) or wanted.has(:license_entry(name))
    })
    and every ask in wanted {
      match ask {
        :license_entry(name) => gaps.has(name) and not rules.corpus.licenses.has(name)
        :exception(gap) => extended.has(gap.license) and gaps.get(gap.license) == gap
        :listing | :terms => false
      }
    }
}

proof fn asks_are_enough(
  rules: Clearance,
  text: Version,
  terms: Terms,
  gaps: Map<Text, Gap>,
  usable: [Text],
  extended: [Text],
  wanted: [Ask],
) {
  require is_worked_out(rules, text, terms, gaps, usable, extended, wanted)
  require terms.is_met_by(usable + extended)
  claim would_clear(rules, text, wanted)

  prove every name, gap in gaps {
    if usable.has(name) or extended.has(name) { would_suit(rules, text, wanted, name) }
  } by {
    prove is_expected_gap(rules, text, name, gap)
    prove is_closed(gap) or wanted.has(:exception(gap))
    closing_the_gap(rules, text, name, gap, wanted)
  }

  licenses = gaps.keys().filter(name => usable.has(name) or extended.has(name))

  // These steps keep the search short.
  prove every name in usable { licenses.has(name) }
  prove every name in extended { gaps.keys().has(name) and licenses.has(name) }
  more_is_enough(terms, usable + extended, licenses)
  prove every name in licenses { gaps.has(name) and would_suit(rules, text, wanted, name) }
}

proof fn closing_the_gap(rules: Clearance, text: Version, name: Text, gap: Gap, granted: [Ask]) {
  require is_expected_gap(rules, text, name, gap), is_closed(gap) or granted.has(:exception(gap))
  claim would_suit(rules, text, granted, name)
}

proof fn asks_are_needed(
  rules: Clearance,
  text: Version,
  terms: Terms,
  gaps: Map<Text, Gap>,
  usable: [Text],
  extended: [Text],
  wanted: [Ask],
) {
  require is_worked_out(rules, text, terms, gaps, usable, extended, wanted)
  require every name in extended { is_essential(terms, usable + extended, name) }
  claim needs_all(rules, text, wanted)

  prove every ask in wanted { not covers([], ask) }
  prove every granted: List<Ask> {
    if would_clear(rules, text, granted) and every ask in granted { covers(wanted, ask) } {
      every ask in wanted { covers(granted, ask) }
    }
  } by {
    prove every name, gap in gaps {
      if would_suit(rules, text, granted, name) {
        covers(granted, :exception(gap)) and (usable + extended).has(name)
      }
    } by {
      prove covers(granted, :exception(gap))
      prove covers(wanted, :exception(gap))
      prove if gap.missing_permissions.first() is some(word) { permits(wanted, name, word) }
      prove if gap.unmet_obligations.first() is some(word) { waives(wanted, name, word) }
    }

    prove every name in extended { would_suit(rules, text, granted, name) }
  }
}

// The requests are about these texts alone, and are just enough for each.
spec fn are_for(rules: Clearance, texts: [Version], requests: [Request]) -> Bool {
  (every text in texts {
    would_clear(rules, text, asks_about(requests, text.work))
      and needs_all(rules, text, asks_about(requests, text.work))
  })
    and every request in requests {
      any text in texts { text.work == request.work }
    }
}

proof fn adding_a_work(requests: [Request], more: [Request], work: Text, wanted: [Ask]) {
  require every request in requests { request.work != work }
  require more.size == wanted.size
  require every at, request in more { request.work == work and request.ask == wanted[at] }
  claim asks_about(requests + more, work) == wanted
  claim every other: Text {
    other == work or asks_about(requests + more, other) == asks_about(requests, other)
  }

  prove requests.filter(request => request.work == work).size == 0
}

proof fn one_version_will_do(found: Survey, wanting: [Version], requests: [Request]) {
  require are_for(found.rules, wanting, requests)
  require every text in wanting { found.unfit.has(text) }
  require every text in found.unfit {
    wanting.has(text) or wanting.has(Version { ..text, is_translated: true })
  }

  claim are_just_enough(found.rules, found.texts, requests)
  claim requests.is_empty() == found.unfit.is_empty()

  prove every text in found.texts {
    would_clear(found.rules, text, asks_about(requests, text.work))
  } by {
    fit_needs_nothing(found.rules, text, asks_about(requests, text.work))
    translating_needs_more(found.rules, text, asks_about(requests, text.work))
  }

  if wanting.first() is some(text) {
    unfit_needs_something(found.rules, text, asks_about(requests, text.work))
  }
}

proof fn fit_needs_nothing(rules: Clearance, text: Version, granted: [Ask]) {
  claim cannot_be_cleared(rules, text, false) or would_clear(rules, text, granted)
}

proof fn unfit_needs_something(rules: Clearance, text: Version, granted: [Ask]) {
  require cannot_be_cleared(rules, text, false), would_clear(rules, text, granted)
  claim granted.size > 0
}

proof fn translating_needs_more(rules: Clearance, text: Version, granted: [Ask]) {
  claim if would_clear(rules, Version { ..text, is_translated: true }, granted) {
    would_clear(rules, text, granted)
  }
}
