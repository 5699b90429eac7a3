// The permissions worth requesting: those that together would let a document in whole.
import ./clearance { Changes, Clearance, Gap }
import ./contents { Version }
import ./survey { Survey, cannot_be_cleared }
import ./terms { Terms, more_is_enough }

part proofs/requests

pub data Request { work: Text, ask: Ask }

pub type Ask =
  | listing              // the work isn't in the catalog
  | terms                // it's there, but states no terms
  | license_entry(Text)  // its terms name a license that isn't in the table
  | exception(Gap)       // its owner would have to grant or waive these

pub spec fn permits(granted: [Ask], license: Str, permission: Str) -> Bool {
  any ask in granted {
    ask is :exception(gap) and gap.license == license and gap.missing_permissions.has(permission)
  }
}

pub spec fn waives(granted: [Ask], license: Str, obligation: Str) -> Bool {
  any ask in granted {
    ask is :exception(gap) and gap.license == license and gap.unmet_obligations.has(obligation)
  }
}

// Whether the text could be published whole if its owner granted these. Whatever they ask to find
// out is taken to allow everything.
pub spec fn would_clear(rules: Clearance, text: Version, granted: [Ask]) -> Bool {
  opaque

  work = rules.corpus.works.get(text.work) else return granted.has(:listing)
  terms = work.terms else return granted.has(:terms)
  (every name: Text {
    if terms.mentions(name) {
      rules.corpus.licenses.has(name) or granted.has(:license_entry(name))
    }
  })
    and any licenses: List<Text> {
      terms.is_met_by(licenses) and every name in licenses {
        terms.mentions(name) and would_suit(rules, text, granted, name)
      }
    }
}

pub spec fn would_suit(rules: Clearance, text: Version, granted: [Ask], name: Str) -> Bool {
  license = rules.corpus.licenses.get(name) else return true
  (every use: Text {
    if rules.needs(use, Changes { is_translated: text.is_translated }) {
      rules.permits(text.work, license, use) or permits(granted, name, use)
    }
  })
    and every obligation in license.obligations {
      rules.settles(text.work, license, obligation) or waives(granted, name, obligation)
    }
}

// Whether these give all that this ask is for, down to each permission and waiver.
pub spec fn covers(granted: [Ask], ask: Ask) -> Bool {
  :exception(gap) = ask else return granted.has(ask)
  (every word in gap.missing_permissions { permits(granted, gap.license, word) })
    and every word in gap.unmet_obligations { waives(granted, gap.license, word) }
}

// Each ask is for something, and if any part of one is refused, the rest won't clear the text.
pub spec fn needs_all(rules: Clearance, text: Version, wanted: [Ask]) -> Bool {
  opaque

  (every ask in wanted { not covers([], ask) }) and every granted: List<Ask> {
    if would_clear(rules, text, granted) and every ask in granted { covers(wanted, ask) } {
      every ask in wanted { covers(granted, ask) }
    }
  }
}

pub spec fn asks_about(requests: [Request], work: Str) -> [Ask] {
  requests.filter(request => request.work == work).map(request => request.ask)
}

// Granting the requests would clear each of these texts, and refusing any part of one wouldn't.
pub spec fn are_just_enough(rules: Clearance, texts: [Version], requests: [Request]) -> Bool {
  opaque

  (every text in texts { would_clear(rules, text, asks_about(requests, text.work)) })
    and every request in requests {
      any text in texts {
        text.work == request.work and needs_all(rules, text, asks_about(requests, text.work))
      }
    }
}

pub fn for_document(found: Survey) -> List<Request> {
  claim are_just_enough(found.rules, found.texts, result)
  claim result.is_empty() == found.unfit.is_empty()

  unfit = Set.of(found.unfit)

  // Whatever clears a work in translation also clears it as it was written, so one request will do.
  wanting = unfit.keys()
    .filter(text => text.is_translated or not unfit.has(Version { ..text, is_translated: true }))
  requests = for_texts(found.rules, wanting)
  proof one_version_will_do(found, wanting, requests)
  requests
}

fn for_texts(rules: Clearance, texts: [Version]) -> List<Request> {
  proved require every at, text in texts {
    every earlier in 0..at { texts[earlier].work != text.work }
  }

  claim are_for(rules, texts, result)

  var requests = List<Request>()
  for at, text in texts {
    // No two texts share a work, so one's requests leave the others' as they were.
    invariant are_for(rules, texts[..at], requests)

    wanted = asks(rules, text)
    more = wanted.map(ask => Request { work: text.work, ask })
    proof adding_a_work(requests, more, text.work, wanted)
    requests.append(more)
  }

  requests
}

fn asks(rules: Clearance, text: Version) -> List<Ask> {
  claim would_clear(rules, text, result)
  claim needs_all(rules, text, result)

  work = rules.corpus.works.get(text.work) else return [:listing]
  terms = work.terms else return [:terms]
  gaps = expected_gaps(rules, text, terms)
  unknown = gaps.keys().filter(name => not rules.corpus.licenses.has(name))
  usable = gaps.keys().filter(name => gaps[name].size() == 0)
  extended = licenses_to_extend(terms, usable, gaps)
  wanted =
    unknown.map(name => Ask.license_entry(name)) + extended.map(name => Ask.exception(gaps[name]))
  proof asks_are_enough(rules, text, terms, gaps, usable, extended, wanted)
  proof asks_are_needed(rules, text, terms, gaps, usable, extended, wanted)
  wanted
}

// A license that isn't in the table may turn out to suit, so no exception to it is asked for yet.
fn expected_gaps(rules: Clearance, text: Version, terms: Terms) -> Map<Text, Gap> {
  claim every name: Text { result.has(name) == terms.mentions(name) }
  claim every name, gap in result { is_expected_gap(rules, text, name, gap) }

  Map.of(
    terms.names(),
    name => (
      name,
      if rules.corpus.licenses.get(name) is some(license) {
        rules.gap(text.work, license, Changes { is_translated: text.is_translated })
      } else {
        Gap { license: name, missing_permissions: [], unmet_obligations: [] }
      },
    ),
  )
}

// Returns licenses whose gaps, once closed, would meet the terms. None of them can be left out.
fn licenses_to_extend(terms: Terms, usable: [Text], gaps: Map<Text, Gap>) -> List<Text> {
  claim every name in result { terms.mentions(name) and not usable.has(name) }
  claim terms.is_met_by(usable + result)
  claim every name in result { is_essential(terms, usable + result, name) }

  near = nearest(terms, gaps)
  candidates = near.filter(name => not usable.has(name))
  proof more_is_enough(terms, near, usable + candidates)

  // Each choice was made by itself, so in "(A OR B) AND B", A may have been taken for nothing.
  var needed = candidates
  for at, candidate in reverse candidates {
    invariant every name in needed { candidates.has(name) }
    invariant every name in candidates[at..] {
      if needed.has(name) { is_essential(terms, usable + needed, name) }
    }

    others = needed.filter(name => name != candidate)

    // If all the others together can't meet the terms, then no smaller set of them can.
    prove every licenses: List<Text> {
      if terms.is_met_by(licenses) and every name in licenses { (usable + others).has(name) } {
        terms.is_met_by(usable + others)
      }
    } by {
      more_is_enough(terms, licenses, usable + others)
    }

    if terms.choose(usable + others) is not none { needed = others }
  }

  needed
}

// Every way of meeting the terms with the available licenses uses this one.
spec fn is_essential(terms: Terms, available: [Text], essential: Str) -> Bool {
  every licenses: List<Text> {
    if terms.is_met_by(licenses) and every name in licenses { available.has(name) } {
      licenses.has(essential)
    }
  }
}

// Returns licenses that meet the terms. Among alternatives, it takes the first with the least to
// ask.
fn nearest(terms: Terms, gaps: Map<Text, Gap>) -> List<Text> {
  claim terms.is_met_by(result)
  claim every name in result { terms.mentions(name) }

  match terms {
    :license(name) => [name]
    :all_of(parts) => {
      each = parts.map(part => nearest(part, gaps))
      all = Set.of(each.flat_map(names => names)).keys()
      prove every at, part in parts { part.is_met_by(all) } by {
        more_is_enough(part, each[at], all)
      }

      all
    }
    :one_of(parts) => {
      options = parts.map(part => nearest(part, gaps))
      options.min_by(names => names.sum(name => gaps[name].size())) else panic("OR has two sides")
    }
  }
}
