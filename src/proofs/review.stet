// Why the documents' attribution lists can just be joined, if there are no acknowledgments.
part of review

proof fn plain_lists_join(rules: Clearance, decisions: [Decision], sources: [Text]) {
  require rules.corpus.acknowledgments.is_empty()
  require every decision in decisions {
    is_list_for(rules, decision.retained, decision.attributions)
  }

  require every source: Text {
    sources.has(source) == any decision in decisions { decision.attributions.has(source) }
  }

  require has_no_repeats(sources)
  claim is_list_for(rules, all_retained(decisions), sources)

  prove every source: Text {
    sources.has(source)
      == any kept in all_retained(decisions) { owes_attribution(rules, kept, source) }
  } by {
    listed_means_owed(rules, decisions, source)
  }

  bare = attribution.bare_credits(sources)
  prove bare.map(credit => credit.source) == sources  // Each source has one credit,
  prove attribution.spells_out(sources, bare)         // whose line is just that source.
  prove attribution.are_due(rules, all_retained(decisions), bare)
}

proof fn listed_means_owed(rules: Clearance, decisions: [Decision], source: Text) {
  require rules.corpus.acknowledgments.is_empty()
  require every decision in decisions {
    is_list_for(rules, decision.retained, decision.attributions)
  }

  claim (any decision in decisions { decision.attributions.has(source) })
    == any kept in all_retained(decisions) { owes_attribution(rules, kept, source) }

  prove every decision in decisions {
    decision.attributions.has(source)
      == any kept in decision.retained { owes_attribution(rules, kept, source) }
  } by {
    attribution.plain_list_is_sources(rules, decision.retained, decision.attributions)
  }
}
