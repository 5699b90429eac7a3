// Reviews every document for one edition.
import json { Json }
import ./admission { Decision }
import ./attribution { has_no_repeats, owes_credit }
import ./catalog { Edition }
import ./corpus { Corpus }
import ./requests { Request }

pub data Review is Json {
  edition: Text,
  decisions: List<Decision>,  // in the catalog's order
  attributions: List<Text>,
  requests: List<Petition>,  // those that help the most documents come first
}

// A request, whose work it's about if that's known, and the documents that are waiting on it.
pub data Petition { request: Request, source: Text?, documents: List<Text> }

pub fn of_edition(corpus: Corpus, edition: Edition) -> Review {
  claim result.decisions == corpus.documents.map(id => admission.decide(corpus, edition, id))
  claim has_no_repeats(result.attributions)
  claim every source: Text {
    result.attributions.has(source) == any decision in result.decisions {
      any kept in decision.retained { owes_credit(corpus, kept, source) }
    }
  }

  decisions = corpus.documents.map(id => admission.decide(corpus, edition, id))
  attributions = all_attributions(decisions)
  requests = petitions(corpus, decisions)
  Review { edition: edition.name, decisions, attributions, requests }
}

fn all_attributions(decisions: [Decision]) -> List<Text> {
  claim has_no_repeats(result)
  claim every source: Text {
    result.has(source) == any decision in decisions { decision.attributions.has(source) }
  }

  Set.of(decisions.flat_map(decision => decision.attributions)).keys()
}

fn petitions(corpus: Corpus, decisions: [Decision]) -> List<Petition> {
  var waiting = Map<Request, List<Text>>()
  for decision in decisions {
    for request in decision.requests { waiting.get_or_insert(request, []).push(decision.document) }
  }

  waiting
    .map((request, documents) => Petition {
      request,
      source: corpus.works.get(request.work)?.source,
      documents,
    })
    .sorted_by(petition => -petition.documents.size)
}
