// The permissions worth requesting: those that together would let a document in whole.
import ./clearance { Changes, Clearance, Gap }
import ./contents { Version }
import ./survey { Survey }
import ./terms { Terms }

pub data Request { work: Text, ask: Ask }

pub type Ask =
  | listing              // the work isn't in the catalog
  | terms                // it's there, but states no terms
  | license_entry(Text)  // its terms name a license that isn't in the table
  | exception(Gap)       // its owner would have to grant or waive these

pub fn for_document(found: Survey) -> List<Request> {
  unfit = Set.of(found.unfit)

  // Whatever clears a work in translation also clears it as it was written, so one request will do.
  found.unfit
    .filter(text => text.is_translated or not unfit.has(Version { ..text, is_translated: true }))
    .flat_map(text => asks(found.rules, text).map(ask => Request { work: text.work, ask }))
}

fn asks(rules: Clearance, text: Version) -> List<Ask> {
  work = rules.corpus.works.get(text.work) else return [:listing]
  terms = work.terms else return [:terms]
  gaps = Map.of(terms.names(), name => (name, expected_gap(rules, text, name)))
  unknown = gaps.keys().filter(name => not rules.corpus.licenses.has(name))
  unknown.map(name => Ask.license_entry(name))
    + licenses_to_extend(terms, gaps).map(name => Ask.exception(gaps[name]))
}

// A license that isn't in the table may turn out to suit, so no exception to it is asked for yet.
fn expected_gap(rules: Clearance, text: Version, name: Str) -> Gap {
  if rules.corpus.licenses.get(name) is some(license) {
    rules.gap(license, Changes { is_translated: text.is_translated })
  } else {
    Gap { license: name, missing_permissions: [], unmet_obligations: [] }
  }
}

// Returns licenses whose gaps, once closed, would meet the terms. None of them can be left out.
fn licenses_to_extend(terms: Terms, gaps: Map<Text, Gap>) -> List<Text> {
  usable = gaps.keys().filter(name => gaps[name].size() == 0)
  candidates = nearest(terms, gaps).filter(name => gaps[name].size() > 0)

  // Each choice was made by itself, so in "(A OR B) AND B", A may have been taken for nothing.
  var suitable = usable + candidates
  for candidate in reverse candidates {
    others = suitable.filter(name => name != candidate)
    if terms.choose(others) is not none { suitable = others }
  }

  candidates.filter(name => suitable.has(name))
}

// Returns licenses that meet the terms. Among alternatives, it takes the first with the least to
// ask.
fn nearest(terms: Terms, gaps: Map<Text, Gap>) -> List<Text> {
  match terms {
    :license(name) => [name]
    :all_of(parts) => Set.of(parts.flat_map(part => nearest(part, gaps))).keys()
    :one_of(parts) => {
      options = parts.map(part => nearest(part, gaps))
      options.min_by(names => names.sum(name => gaps[name].size())) else panic("OR has two sides")
    }
  }
}
