// Reviews every document for one edition.
import json { Json }
import ./admission { Decision }
import ./attribution { Tally, has_no_repeats, is_list_for, owes_attribution }
import ./catalog { Edition }
import ./clearance { Clearance }
import ./corpus { Corpus }
import ./requests { Request }
import ./survey { Retained }

part proofs/review

pub data Review is Json {
  edition: Text,
  decisions: List<Decision>,  // in the catalog's order
  attributions: List<Text>,
  requests: List<Petition>,  // those that help the most documents come first
}

// A request, whose work it's about if that's known, and the documents that it would help: those
// with a request that it settles.
pub data Petition { request: Request, source: Text?, documents: List<Text> }

pub fn of_edition(corpus: Corpus, edition: Edition) -> Review {
  claim result.decisions == corpus.documents.map(id => admission.decide(corpus, edition, id))
  claim has_no_repeats(result.attributions)
  claim is_list_for(
    Clearance { corpus, edition },
    all_retained(result.decisions),
    result.attributions,
  )

  claim every petition in result.requests { is_from(result.decisions, petition.request) }

  decisions = corpus.documents.map(id => admission.decide(corpus, edition, id))
  attributions = all_attributions(Clearance { corpus, edition }, decisions)
  requests = petitions(corpus, decisions)
  Review { edition: edition.name, decisions, attributions, requests }
}

spec fn all_retained(decisions: [Decision]) -> [Retained] {
  decisions.flat_map(decision => decision.retained)
}

fn all_attributions(rules: Clearance, decisions: [Decision]) -> List<Text> {
  proved require every decision in decisions {
    is_list_for(rules, decision.retained, decision.attributions)
  }

  claim has_no_repeats(result) and is_list_for(rules, all_retained(decisions), result)

  // Joining the documents' lists saves looking each text up again. Without this shortcut, a review
  // of 100,000 documents takes 4% to 11% longer. With acknowledgments, it could repeat a source.
  if rules.corpus.acknowledgments.is_empty() {
    sources = Set.of(decisions.flat_map(decision => decision.attributions)).into_list()
    proof plain_lists_join(rules, decisions, sources)
    return sources
  }

  var tally = Tally {}
  for at, decision in decisions {
    invariant tally.is_for(rules, all_retained(decisions[..at]))

    tally.add_all(rules, decision.retained)
  }

  spec gathered = tally
  lines = tally.into_lines()
  proof attribution.met_tally_makes_the_list(gathered, rules, all_retained(decisions), lines)
  lines
}

spec fn is_from(decisions: [Decision], request: Request) -> Bool {
  any decision in decisions { decision.requests.has(request) }
}

fn petitions(corpus: Corpus, decisions: [Decision]) -> List<Petition> {
  claim every petition in result { is_from(decisions, petition.request) }

  var waiting = Map<Request, Set<Text>>(), listed = Map<Topic, List<Request>>()
  for decision in decisions {
    for request in decision.requests {
      edit related = listed.get_or_insert(topic_of(request), [])
      if related.any(other => settles(other, request) and settles(request, other)) { continue }
      related.push(request)
      waiting[request] = Set()
    }
  }

  for decision in decisions {
    invariant every each, _ in waiting { is_from(decisions, each) }

    for request in decision.requests {
      for granted in listed[topic_of(request)] {
        if settles(granted, request) { waiting[granted].add(decision.document) }
      }
    }
  }

  waiting
    .map((request, documents) => Petition {
      request,
      source: corpus.works.get(request.work)?.source,
      documents: documents.keys(),
    })
    .sorted_by(petition => -petition.documents.size)
}

// What granting a request would change. A row in the table is for every work that names it.
type Topic = entry(work: Text) | row(license: Text) | exception(work: Text, license: Text)

fn topic_of(request: Request) -> Topic {
  match request.ask {
    :listing | :terms => :entry(request.work)
    :license_entry(name) => :row(name)
    :exception(gap) => :exception(request.work, gap.license)
  }
}

// Whether granting one request gives all that another on the same topic asks for.
fn settles(granted: Request, wanted: Request) -> Bool {
  (:exception(given), :exception(needed)) = (granted.ask, wanted.ask) else return true
  needed.missing_permissions.all(word => given.missing_permissions.has(word))
    and needed.unmet_obligations.all(word => given.unmet_obligations.has(word))
}
