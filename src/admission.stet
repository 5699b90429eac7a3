// Decides whether a document may enter an edition.
import ./attribution { has_no_repeats, is_list_for }
import ./catalog { Edition }
import ./clearance { Clearance }
import ./contents { Version, holds, is_rooted }
import ./corpus { Corpus }
import ./portion { Portion, keeps, keeps_whole }
import ./prospects
import ./requests { Request, aim_at_the_best, may_request }
import ./survey {
  Reason, Retained, Survey, cites_its_grants, has_first_choice, is_cleared, is_lawful, is_to_blame,
  licenses_for, portions,
}

part proofs/admission

pub type Verdict = admit | admit_without(List<Removal>) | exclude(Reason)

// A passage to remove from the text `within`, wherever the document holds that text.
pub data Removal { passage: Text, within: Version, quoted: Version, reason: Reason }

pub data Decision {
  document: Text,
  verdict: Verdict,
  retained: List<Retained>,  // the document first, or nothing if it's excluded
  attributions: List<Text>,
  requests: List<Request>,  // together, these would give the document its best outcome
}

pub fn Verdict.removals(self) -> [Removal] {
  if self is :admit_without(removals) { removals } else { [] }
}

pub spec fn names(removals: [Removal], within: Version, passage: Str) -> Bool {
  any removal in removals { removal.within == within and removal.passage == passage }
}

// The passage exists, and is taken from the work that the removal says.
pub spec fn is_passage(corpus: Corpus, removal: Removal) -> Bool {
  any excerpt in contents.excerpts(corpus, removal.within) {
    excerpt.passage == removal.passage
      and removal.within.quoted_in(corpus, excerpt) == removal.quoted
  }
}

// A passage is removed from this text, or from one that it holds at any depth.
pub spec fn is_abridged(corpus: Corpus, removals: [Removal], text: Version) -> Bool {
  any depth: Size { loses_a_passage(corpus, removals, text, depth) }
}

pub spec fn loses_a_passage(
  corpus: Corpus,
  removals: [Removal],
  text: Version,
  depth: Int,
) -> Bool {
  decreases depth

  if depth <= 0 {
    return any removal in removals { removal.within == text }
  }

  any inner: Version {
    holds(corpus, text, inner) and loses_a_passage(corpus, removals, inner, depth - 1)
  }
}

// A document that isn't in the corpus has unknown terms.
pub fn decide(corpus: Corpus, edition: Edition, document: Str) -> Decision {
  spec rules = Clearance { corpus, edition }
  spec root = Version { work: document }

  claim result.document == document
  claim if result.verdict is :exclude(_) {
    result.retained.is_empty()
  } else {
    keeps(portions(result.retained), root)
  }

  claim is_lawful(rules, result.retained)
  claim every kept in result.retained { has_first_choice(rules, kept) }
  claim every kept in result.retained { cites_its_grants(rules, kept) }

  // Every passage of a retained text is either retained too or named for removal, and never both.
  claim every kept in result.retained {
    every excerpt in contents.excerpts(corpus, kept.text) {
      keeps(portions(result.retained), kept.text.quoted_in(corpus, excerpt))
        or names(result.verdict.removals(), kept.text, excerpt.passage)
    }
  }

  claim every removal in result.verdict.removals() {
    is_passage(corpus, removal)
      and keeps(portions(result.retained), removal.within)
      and not keeps(portions(result.retained), removal.quoted)
  }

  claim if result.verdict is :admit_without(removals) { removals.size > 0 }

  // Cutting can change a text's licenses, and so who is credited.
  claim every kept in result.retained {
    kept.is_cut == is_abridged(corpus, result.verdict.removals(), kept.text)
  }

  // Nothing counts as retained if it's only found inside a passage that's removed.
  claim is_rooted(corpus, root, result.retained.map(kept => kept.text))

  claim has_no_repeats(result.attributions)
  claim is_list_for(rules, result.retained, result.attributions)

  // There's no lawful way to keep what's excluded or removed.
  claim every plan: List<Retained> {
    if is_lawful(rules, plan) {
      (result.verdict is not :exclude(_) or not keeps(portions(plan), root))
        and every removal in result.verdict.removals() { not keeps(portions(plan), removal.quoted) }
    }
  }

  // Nor is there one to keep the text that a reason blames.
  claim if result.verdict is :exclude(reason) { is_to_blame(rules, reason) }
  claim every removal in result.verdict.removals() { is_to_blame(rules, removal.reason) }

  claim if result.verdict is :admit { result.requests.is_empty() }
  claim if prospects.has_no_setbacks(rules) and result.requests.is_empty() {
    result.verdict is :admit
  }

  claim aim_at_the_best(rules, root, result.requests)
  claim every request in result.requests { may_request(rules, request) }

  found = Survey(Clearance { corpus, edition }, document)
  if found.losses.barred.has(found.root) {
    return Decision {
      document,
      verdict: :exclude(found.why_barred(found.root)),
      retained: [],
      attributions: [],
      requests: requests.for_document(found),
    }
  }

  retained = retained_texts(found)
  removals = removed_passages(found, retained)
  proof cut_means_removed(found, retained, removals)
  prove if removals.is_empty() { found.unfit.is_empty() } by { whole_means_fit(found, retained) }
  prove if removals.size > 0 {
    found.losses.tainted.has(removals[0].quoted) and not found.unfit.is_empty()
  }

  Decision {
    document,
    verdict: if removals.is_empty() { :admit } else { :admit_without(removals) },
    retained,
    attributions: attribution.list_for(found.rules, retained),
    requests: requests.for_document(found),
  }
}

fn retained_texts(found: Survey) -> List<Retained> {
  proved require not found.losses.barred.has(found.root)
  claim found.is_left_with(found.losses, portions(result))
  claim is_lawful(found.rules, result)
  claim every kept in result { has_first_choice(found.rules, kept) }
  claim every kept in result { cites_its_grants(found.rules, kept) }

  // A `map` would copy each portion, where this moves it.
  remains = found.what_remains(found.losses)
  var retained = List<Retained>()
  retained.reserve_exact(remains.size)
  for kept in take remains { retained.push(retain(found.rules, kept)) }
  retained
}

fn retain(rules: Clearance, take portion: Portion) -> Retained {
  proved require not survey.cannot_be_cleared(rules, portion)
  claim result.portion() == old portion and is_cleared(rules, result)
  claim has_first_choice(rules, result) and cites_its_grants(rules, result)

  chosen = licenses_for(rules, portion)
  prove chosen is not none  // The rules hold without the help of the panic below.
  licenses = chosen else panic("a text with no licenses is barred")
  grants = rules.grants_for(portion.text.work, portion.changes(), licenses)
  Retained { text: portion.text, is_cut: portion.is_cut, licenses, grants }
}

fn removed_passages(found: Survey, retained: [Retained]) -> List<Removal> {
  claim every kept in retained { names_barred_passages(found, kept.text, result) }
  claim every removal in result {
    keeps(portions(retained), removal.within)
      and found.losses.barred.has(removal.quoted)
      and is_passage(found.rules.corpus, removal)
      and is_to_blame(found.rules, removal.reason)
  }

  var removals = List<Removal>()
  for kept in retained { removals.append(barred_passages(found, kept.text)) }

  removals
}

fn barred_passages(found: Survey, within: Version) -> List<Removal> {
  claim names_barred_passages(found, within, result)
  claim every removal in result {
    removal.within == within
      and found.losses.barred.has(removal.quoted)
      and is_passage(found.rules.corpus, removal)
      and is_to_blame(found.rules, removal.reason)
  }

  contents.excerpts(found.rules.corpus, within).filter_map(excerpt => {
    quoted = within.quoted_in(found.rules.corpus, excerpt)
    if not found.losses.barred.has(quoted) { return none }
    Removal { passage: excerpt.passage, within, quoted, reason: found.why_barred(quoted) }
  })
}

spec fn names_barred_passages(found: Survey, within: Version, removals: [Removal]) -> Bool {
  every excerpt in contents.excerpts(found.rules.corpus, within) {
    not found.losses.barred.has(within.quoted_in(found.rules.corpus, excerpt))
      or names(removals, within, excerpt.passage)
  }
}
