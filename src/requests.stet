// The permissions worth requesting: those that together would let a document in whole.
import ./clearance { Changes, Clearance, Gap, known_terms }
import ./contents { Version }
import ./corpus { Corpus }
import ./survey { Survey }
import ./terms { Terms }

pub data Request { work: Text, ask: Ask }

pub type Ask =
  | listing              // the work isn't in the catalog
  | terms                // it's there, but states no terms
  | license_entry(Text)  // its terms name a license that isn't in the table
  | exception(Gap)       // its owner would have to grant or waive these

pub fn for_document(found: Survey) -> List<Request> {
  unfit = Set.of(found.unfit)

  // Whatever clears a work in translation also clears it as it was written, so one request will do.
  found.unfit
    .filter(text => text.is_translated or not unfit.has(Version { ..text, is_translated: true }))
    .flat_map(text => asks(found.rules, text).map(ask => Request { work: text.work, ask }))
}

fn asks(rules: Clearance, text: Version) -> List<Ask> {
  terms = known_terms(rules.corpus, text.work) else return questions(rules.corpus, text.work)
  changes = Changes { is_translated: text.is_translated }
  gaps = Map.of(terms.names(), name => (name, rules.gap(rules.corpus.licenses[name], changes)))
  licenses_to_extend(terms, gaps).map(name => Ask.exception(gaps[name]))
}

// What the curators have to find out about a work whose terms are unknown.
fn questions(corpus: Corpus, id: Str) -> List<Ask> {
  work = corpus.works.get(id) else return [:listing]
  terms = work.terms else return [:terms]
  Set.of(terms.names())
    .filter(name => not corpus.licenses.has(name))
    .map(name => Ask.license_entry(name))
}

// Returns licenses whose gaps, once closed, would meet the terms. None of them can be left out.
fn licenses_to_extend(terms: Terms, gaps: Map<Text, Gap>) -> List<Text> {
  usable = gaps.keys().filter(name => gaps[name].size() == 0)
  candidates = nearest(terms, gaps).filter(name => gaps[name].size() > 0)

  // Each choice was made by itself, so in "(A OR B) AND B", A may have been taken for nothing.
  var suitable = usable + candidates
  for candidate in reverse candidates {
    others = suitable.filter(name => name != candidate)
    if terms.choose(others) is not none { suitable = others }
  }

  candidates.filter(name => suitable.has(name))
}

// Returns licenses that meet the terms. Among alternatives, it takes the first with the least to
// ask.
fn nearest(terms: Terms, gaps: Map<Text, Gap>) -> List<Text> {
  match terms {
    :license(name) => [name]
    :all_of(parts) => Set.of(parts.flat_map(part => nearest(part, gaps))).keys()
    :one_of(parts) => {
      options = parts.map(part => nearest(part, gaps))
      options.min_by(names => names.sum(name => gaps[name].size())) else panic("OR has two sides")
    }
  }
}
