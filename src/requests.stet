// The permissions worth requesting: those that together would give a document its best outcome.
import ./clearance { Clearance, Gap, has_known_terms }
import ./contents { Version }
import ./corpus { Corpus }
import ./portion { Portion, keeps, keeps_whole }
import ./prospects { are_goals_in, has_no_setbacks, is_best, is_lost }
import ./survey { Survey, cannot_be_cleared }
import ./terms { Terms, more_is_enough }

part proofs/requests

pub data Request { work: Text, ask: Ask }

pub type Ask =
  | listing              // the work isn't in the catalog
  | terms                // it's there, but states no terms
  | license_entry(Text)  // its terms name a license that isn't in the table
  | exception(Gap)       // its owner would have to grant or waive these

pub spec fn permits(granted: [Ask], license: Str, permission: Str) -> Bool {
  any ask in granted {
    ask is :exception(gap) and gap.license == license and gap.missing_permissions.has(permission)
  }
}

pub spec fn waives(granted: [Ask], license: Str, obligation: Str) -> Bool {
  any ask in granted {
    ask is :exception(gap) and gap.license == license and gap.unmet_obligations.has(obligation)
  }
}

// Whether the text could be published as the goal says if its owner granted these. Whatever they
// ask to find out is taken to allow everything.
pub spec fn would_clear(rules: Clearance, goal: Portion, granted: [Ask]) -> Bool {
  opaque

  work = rules.corpus.works.get(goal.text.work) else return granted.has(:listing)
  terms = work.terms else return granted.has(:terms)
  (every name: Text {
    if terms.mentions(name) {
      rules.corpus.licenses.has(name) or granted.has(:license_entry(name))
    }
  })
    and any licenses: List<Text> {
      terms.is_met_by(licenses) and every name in licenses {
        terms.mentions(name) and would_suit(rules, goal, granted, name)
      }
    }
}

pub spec fn would_suit(rules: Clearance, goal: Portion, granted: [Ask], name: Str) -> Bool {
  license = rules.corpus.licenses.get(name) else return true
  (every use: Text {
    if rules.needs(use, goal.changes()) {
      rules.permits(goal.text.work, license, use) or permits(granted, name, use)
    }
  })
    and every obligation in license.obligations {
      rules.settles(goal.text.work, license, obligation) or waives(granted, name, obligation)
    }
}

// Whether these give all that this ask is for, down to each permission and waiver.
pub spec fn covers(granted: [Ask], ask: Ask) -> Bool {
  :exception(gap) = ask else return granted.has(ask)
  (every word in gap.missing_permissions { permits(granted, gap.license, word) })
    and every word in gap.unmet_obligations { waives(granted, gap.license, word) }
}

// Each ask is for something, and if any part of one is refused, the rest won't clear the text.
pub spec fn needs_all(rules: Clearance, goal: Portion, wanted: [Ask]) -> Bool {
  opaque

  (every ask in wanted { not covers([], ask) }) and every granted: List<Ask> {
    if would_clear(rules, goal, granted) and every ask in granted { covers(wanted, ask) } {
      every ask in wanted { covers(granted, ask) }
    }
  }
}

pub spec fn asks_about(requests: [Request], work: Str) -> [Ask] {
  requests.filter(request => request.work == work).map(request => request.ask)
}

// Granting the requests would clear each of these texts, and refusing any part of one wouldn't.
pub spec fn are_just_enough(rules: Clearance, goals: [Portion], requests: [Request]) -> Bool {
  opaque

  (every goal in goals {
    would_clear(rules, goal, asks_about(requests, goal.text.work))
  })
    and every request in requests {
      any goal in goals {
        goal.text.work == request.work
          and needs_all(rules, goal, asks_about(requests, goal.text.work))
      }
    }
}

// The requests are all that's needed, apart from what an untraceable work needs. That can only be a
// row in the table which is requested for another work.
pub spec fn stand_for(corpus: Corpus, requests: [Request], needed: [Request]) -> Bool {
  requests == needed.filter(need => not corpus.is_untraceable(need.work)) and every need in needed {
    not corpus.is_untraceable(need.work) or is_shared(need, requests)
  }
}

pub spec fn is_shared(need: Request, requests: [Request]) -> Bool {
  need.ask is :license_entry(_) and any request in requests { request.ask == need.ask }
}

// The requests are just enough for the document's best outcome. With nothing to limit them, that's
// the whole document.
pub spec fn aim_at_the_best(rules: Clearance, root: Version, requests: [Request]) -> Bool {
  opaque

  any best: List<Portion> {
    is_best(rules, root, best)
      and (keeps_whole(best, root) or not has_no_setbacks(rules))
      and any needed: List<Request> {
        are_just_enough(rules, best, needed) and stand_for(rules.corpus, requests, needed)
      }
  }
}

// The ask is about terms that are unknown, or for something that isn't ruled out.
pub spec fn is_allowed(rules: Clearance, id: Str, ask: Ask) -> Bool {
  :exception(gap) = ask else return not has_known_terms(rules.corpus, id)
  gap.size() > 0 and not rules.is_ruled_out(id, gap)
}

pub spec fn may_request(rules: Clearance, request: Request) -> Bool {
  not rules.corpus.is_untraceable(request.work) and is_allowed(rules, request.work, request.ask)
}

pub fn for_document(found: Survey) -> List<Request> {
  claim aim_at_the_best(found.rules, found.root, result)
  claim every request in result { may_request(found.rules, request) }
  claim if found.unfit.is_empty() { result.is_empty() }
  claim if has_no_setbacks(found.rules) and result.is_empty() { found.unfit.is_empty() }

  if found.unfit.is_empty() {
    proof fit_needs_no_requests(found)
    return []
  }

  // Giving up on one work can lose the text that another was counting on, so this may take a few
  // rounds.
  corpus = found.rules.corpus
  var given_up = Set<Text>()
  loop {
    // Only works that nobody may ask about are given up, so no outcome within reach is lost.
    invariant every id in given_up { is_lost(corpus, id) }

    best = prospects.best_outcome(found, given_up)
    spec goals = best
    needed = needed_for(found, best)
    if not needed.any(need => corpus.is_untraceable(need.work)) {
      proof aims_well(found, goals, needed, needed)
      return needed
    }

    requests = needed.filter(need => not corpus.is_untraceable(need.work))
    stranded = stranded_works(corpus, needed, requests)
    if stranded.is_empty() {
      proof aims_well(found, goals, needed, requests)
      return requests
    }

    given_up.extend(stranded)
  }
}

// Returns the untraceable works that need something which no other work's request would supply.
fn stranded_works(corpus: Corpus, needed: [Request], requests: [Request]) -> List<Text> {
  claim every id in result {
    corpus.is_untraceable(id) and any need in needed { need.work == id }
  }

  claim if result.is_empty() {
    every need in needed {
      not corpus.is_untraceable(need.work) or is_shared(need, requests)
    }
  }

  rows = Set.of(requests.map(request => request.ask).filter(ask => ask is :license_entry(_)))
  needed
    .filter(need => corpus.is_untraceable(need.work) and not rows.has(need.ask))
    .map(need => need.work)
}

// Returns what it would take to meet these goals, whether or not there's an owner to ask.
fn needed_for(found: Survey, take best: List<Portion>) -> List<Request> {
  proved require are_goals_in(found, best)
  claim are_just_enough(found.rules, old best, result)
  claim every need in result { is_allowed(found.rules, need.work, need.ask) }

  spec goals = best
  wanting = one_for_each_work(still_lacking(found, best))
  needed = for_goals(found.rules, wanting)
  proof one_version_will_do(found, goals, wanting, needed)
  needed
}

// Returns the goals that can't be met as things stand.
fn still_lacking(found: Survey, take best: List<Portion>) -> List<Portion> {
  proved require are_goals_in(found, best)
  claim have_distinct_texts(result)
  claim every goal in result { (old best).has(goal) }
  claim every goal in old best { result.has(goal) or not cannot_be_cleared(found.rules, goal) }

  unfit = Set.of(found.unfit)
  var lacking = best
  lacking.retain(goal => {
    unfit.has(goal.text) or goal.is_cut and survey.licenses_for(found.rules, goal) is none
  })

  lacking
}

// Whatever clears a work in translation also clears it as it was written, so one request will do.
fn one_for_each_work(take goals: List<Portion>) -> List<Portion> {
  proved require have_distinct_texts(goals)
  claim have_distinct_works(result)
  claim every goal in result { (old goals).has(goal) }
  claim every goal in old goals {
    result.has(goal) or keeps(result, goal.text.in_translation())
  }

  translated = Set.of(goals.filter(goal => goal.text.is_translated).map(goal => goal.text.work))
  var wanting = goals
  wanting.retain(goal => goal.text.is_translated or not translated.has(goal.text.work))
  wanting
}

fn for_goals(rules: Clearance, goals: [Portion]) -> List<Request> {
  proved require have_distinct_works(goals)
  claim are_for(rules, goals, result)
  claim every request in result { is_allowed(rules, request.work, request.ask) }

  var requests = List<Request>()
  for at, goal in goals {
    // No two goals share a work, so one's requests leave the others' as they were.
    invariant are_for(rules, goals[..at], requests)

    wanted = asks(rules, goal)
    more = wanted.map(ask => Request { work: goal.text.work, ask })
    proof adding_a_work(requests, more, goal.text.work, wanted)
    requests.append(more)
  }

  requests
}

fn asks(rules: Clearance, goal: Portion) -> List<Ask> {
  claim would_clear(rules, goal, result)
  claim needs_all(rules, goal, result)
  claim every ask in result { is_allowed(rules, goal.text.work, ask) }

  work = rules.corpus.works.get(goal.text.work) else return [:listing]
  terms = work.terms else return [:terms]
  gaps = expected_gaps(rules, goal, terms)
  unknown = gaps.keys().filter(name => not rules.corpus.licenses.has(name))
  usable = gaps.keys().filter(name => gaps[name].size() == 0)
  ruled_out = gaps.keys().filter(name => rules.is_ruled_out(goal.text.work, gaps[name]))
  extended = licenses_to_extend(terms, usable, ruled_out, gaps)
  wanted =
    unknown.map(name => Ask.license_entry(name)) + extended.map(name => Ask.exception(gaps[name]))
  proof asks_are_enough(rules, goal, terms, gaps, usable, extended, wanted)
  proof asks_are_needed(rules, goal, terms, gaps, usable, extended, wanted)
  wanted
}

// A license that isn't in the table may turn out to suit, so no exception to it is asked for yet.
fn expected_gaps(rules: Clearance, goal: Portion, terms: Terms) -> Map<Text, Gap> {
  claim every name: Text { result.has(name) == terms.mentions(name) }
  claim every name, gap in result { is_expected_gap(rules, goal, name, gap) }

  Map.of(
    terms.names(),
    name => (
      name,
      if rules.corpus.licenses.get(name) is some(license) {
        rules.gap(goal.text.work, license, goal.changes())
      } else {
        Gap { license: name, missing_permissions: [], unmet_obligations: [] }
      },
    ),
  )
}

// Returns licenses whose gaps, once closed, would meet the terms. None of them can be left out.
fn licenses_to_extend(
  terms: Terms,
  usable: [Text],
  ruled_out: [Text],
  gaps: Map<Text, Gap>,
) -> List<Text> {
  claim every name in result {
    terms.mentions(name) and not usable.has(name) and not ruled_out.has(name)
  }

  claim terms.is_met_by(usable + result)
  claim every name in result { is_essential(terms, usable + result, name) }

  near =
    nearest(terms, ruled_out, gaps) else panic("the best outcome needs nothing that's ruled out")
  candidates = near.filter(name => not usable.has(name))
  proof more_is_enough(terms, near, usable + candidates)

  // Each choice was made by itself, so in "(A OR B) AND B", A may have been taken for nothing.
  var needed = candidates
  for at, candidate in reverse candidates {
    invariant every name in needed { candidates.has(name) }
    invariant every name in candidates[at..] {
      if needed.has(name) { is_essential(terms, usable + needed, name) }
    }

    others = needed.filter(name => name != candidate)

    // If all the others together can't meet the terms, then no smaller set of them can.
    prove every licenses: List<Text> {
      if terms.is_met_by(licenses) and every name in licenses { (usable + others).has(name) } {
        terms.is_met_by(usable + others)
      }
    } by {
      // A set that meets the terms still does with the rest of the others added.
      more_is_enough(terms, licenses, usable + others)
    }

    if terms.choose(usable + others) is not none { needed = others }
  }

  needed
}

// Every way of meeting the terms with the available licenses uses this one.
spec fn is_essential(terms: Terms, available: [Text], essential: Str) -> Bool {
  every licenses: List<Text> {
    if terms.is_met_by(licenses) and every name in licenses { available.has(name) } {
      licenses.has(essential)
    }
  }
}

// Returns licenses that meet the terms, or none if that takes one that's ruled out. Among
// alternatives, it takes the first with the least to ask.
fn nearest(terms: Terms, ruled_out: [Text], gaps: Map<Text, Gap>) -> List<Text>? {
  claim if result is some(names) {
    terms.is_met_by(names)
      and every name in names { terms.mentions(name) and not ruled_out.has(name) }
  }

  match terms {
    :license(name) => if ruled_out.has(name) { none } else { [name] }
    :all_of(parts) => {
      var all = Set<Text>()
      for at, part in parts {
        invariant every done in parts[..at] { done.is_met_by(all.keys()) }

        more = try nearest(part, ruled_out, gaps)
        all.extend(more)
        proof more_is_enough(part, more, all.keys())
      }

      all.keys()
    }
    :one_of(parts) => {
      options = parts.filter_map(part => nearest(part, ruled_out, gaps))
      options.min_by(names => names.sum(name => gaps[name].size()))
    }
  }
}
