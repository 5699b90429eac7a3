// What a text holds: the original that it translates, and the passages that it quotes.
import graph
import ./catalog { Excerpt }
import ./corpus { Corpus }

// One document can hold a work both as it was written and in translation. Its terms may allow one
// and not the other, so the two are judged separately.
pub data Version { work: Text, is_translated: Bool = false }

pub spec fn Version.in_translation(self) -> Version { Version { work: @work, is_translated: true } }

pub spec fn translates(corpus: Corpus, outer: Version, inner: Version) -> Bool {
  inner.is_translated
    and corpus.works.get(outer.work) is some(work)
    and work.translation_of is some(id)
    and id == inner.work
}

// Whatever a translated text quotes is translated along with it. A catalog can't say whether a
// translation's own quotations were translated, so to be safe they count as translated too.
pub fn translates_quotations(corpus: Corpus, outer: Version) -> Bool {
  outer.is_translated
    or corpus.works.get(outer.work) is some(work) and work.translation_of is not none
}

pub spec fn quotes(corpus: Corpus, outer: Version, inner: Version) -> Bool {
  inner.is_translated == translates_quotations(corpus, outer)
    and corpus.works.get(outer.work) is some(work)
    and any excerpt in work.excerpts { excerpt.from == inner.work }
}

pub spec fn holds(corpus: Corpus, outer: Version, inner: Version) -> Bool {
  translates(corpus, outer, inner) or quotes(corpus, outer, inner)
}

// Returns the text that this one translates. There's at most one.
pub fn originals(corpus: Corpus, outer: Version) -> List<Version> {
  claim every inner: Version { result.has(inner) == translates(corpus, outer, inner) }

  work = corpus.works.get(outer.work) else return []
  id = work.translation_of else return []
  [Version { work: id, is_translated: true }]
}

pub fn excerpts(corpus: Corpus, outer: Version) -> [Excerpt] {
  claim if corpus.works.get(outer.work) is some(work) {
    result == work.excerpts
  } else {
    result.is_empty()
  }

  work = corpus.works.get(outer.work) else return []
  work.excerpts
}

pub fn Version.quoted_in(self, corpus: Corpus, excerpt: Excerpt) -> Version {
  claim result.work == excerpt.from and result.is_translated == translates_quotations(corpus, self)

  Version { work: excerpt.from, is_translated: translates_quotations(corpus, self) }
}

// Returns the texts that this one holds directly.
pub fn parts(corpus: Corpus, outer: Version) -> List<Version> {
  claim every inner: Version { result.has(inner) == holds(corpus, outer, inner) }

  work = corpus.works.get(outer.work) else return []
  quoted = work.excerpts.map(excerpt => outer.quoted_in(corpus, excerpt))
  if work.translation_of is none { quoted } else { originals(corpus, outer) + quoted }
}

// Returns a text and all that it holds, at any depth, nearest first. It leaves out the skipped
// texts, along with whatever is only found inside them.
pub fn everything_in(
  corpus: Corpus,
  root: Version,
  skipped: Set<Version> = Set(),
) -> List<Version> {
  claim result.has(root)
  claim every outer in result { is_followed(corpus, outer, result, skipped) }
  claim is_rooted(corpus, root, result)
  claim every text in result { text == root or not skipped.has(text) }
  claim are_distinct(result)

  var found: List<Version> = [root], seen = Set.of([root]), next = 0
  while next < found.size {
    invariant every text in seen { found.has(text) }
    invariant are_distinct(found) and every text in found { seen.has(text) }
    invariant every at in 0..next { is_followed(corpus, found[at], found, skipped) }

    spec before = found
    inners = parts(corpus, found[next])
    for done, inner in inners {
      invariant every text in seen { found.has(text) }
      invariant are_distinct(found) and every text in found { seen.has(text) }
      invariant every text in inners[..done] { found.has(text) or skipped.has(text) }
      invariant every at in before.size..found.size {
        inners.has(found[at]) and not skipped.has(found[at])
      }

      if not skipped.has(inner) and seen.add(inner) { found.push(inner) }
    }

    next += 1
  }

  found
}

pub spec fn are_distinct(texts: [Version]) -> Bool {
  every at, text in texts {
    every earlier in 0..at { texts[earlier] != text }
  }
}

pub spec fn is_followed(
  corpus: Corpus,
  outer: Version,
  found: [Version],
  skipped: Set<Version>,
) -> Bool {
  every inner: Version {
    if holds(corpus, outer, inner) { found.has(inner) or skipped.has(inner) }
  }
}

// Each text is the root, or is held by an earlier one.
pub spec fn is_rooted(corpus: Corpus, root: Version, texts: [Version]) -> Bool {
  every at, text in texts {
    text == root or any earlier in 0..at { holds(corpus, texts[earlier], text) }
  }
}

// A group that has the root, and the parts of each of its texts, has all that the root holds.
pub proof fn has_all_rooted(corpus: Corpus, root: Version, group: [Version], texts: [Version]) {
  require is_rooted(corpus, root, texts), group.has(root)
  require every outer in group {
    every inner: Version {
      if holds(corpus, outer, inner) { group.has(inner) }
    }
  }

  claim every text in texts { group.has(text) }
  decreases texts.size

  if texts.size > 0 { has_all_rooted(corpus, root, group, texts[..texts.size - 1]) }
}

pub data Link { outer: Version, inner: Version }

// Returns a link from each of these texts to each of its parts.
pub fn links_from(corpus: Corpus, texts: [Version]) -> List<Link> {
  claim every outer in texts {
    every inner: Version {
      if holds(corpus, outer, inner) { result.has(Link { outer, inner }) }
    }
  }

  claim every link in result { holds(corpus, link.outer, link.inner) }

  var links = List<Link>()
  for outer in texts {
    links.append(parts(corpus, outer).map(inner => Link { outer, inner }))
  }

  links
}

pub fn Link.is_translation(self, corpus: Corpus) -> Bool {
  claim result == translates(corpus, @outer, @inner)

  originals(corpus, @outer).has(@inner)
}

// Returns the goals, and each text from which a chain of links leads to one.
pub fn leading_to(goals: [Version], links: [Link]) -> Set<Version> {
  claim every goal in goals { result.has(goal) }
  claim every link in links {
    if result.has(link.inner) { result.has(link.outer) }
  }

  claim all_lead_to(result.keys(), goals, links)

  var holders = Map<Version, List<Version>>()
  for at, link in links {
    invariant every done in links[..at] {
      holders.get(done.inner) is some(outers) and outers.has(done.outer)
    }

    invariant every inner, outers in holders {
      every outer in outers { links.has(Link { outer, inner }) }
    }

    holders.get_or_insert(link.inner, []).push(link.outer)
  }

  graph.reachable(goals, inner => holders.get(inner) else [])
}

// Each text is a goal, or has a link to an earlier one.
pub spec fn all_lead_to(texts: [Version], goals: [Version], links: [Link]) -> Bool {
  every at, outer in texts {
    goals.has(outer) or any earlier in 0..at { links.has(Link { outer, inner: texts[earlier] }) }
  }
}

// If a group of texts has no goal in it, and no link out of it, then none of them leads to a goal.
pub proof fn stays_clear(group: [Version], texts: [Version], goals: [Version], links: [Link]) {
  require all_lead_to(texts, goals, links)
  require every goal in goals { not group.has(goal) }
  require every link in links {
    if group.has(link.outer) { group.has(link.inner) }
  }

  claim every text in texts { not group.has(text) }
  decreases texts.size

  if texts.size > 0 { stays_clear(group, texts[..texts.size - 1], goals, links) }
}

// Texts that lead to a goal stay within any group that has the goals and all that links to them.
pub proof fn stays_within(group: Set<Version>, texts: [Version], goals: [Version], links: [Link]) {
  require all_lead_to(texts, goals, links)
  require every goal in goals { group.has(goal) }
  require every link in links {
    if group.has(link.inner) { group.has(link.outer) }
  }

  claim every text in texts { group.has(text) }
  decreases texts.size

  if texts.size > 0 { stays_within(group, texts[..texts.size - 1], goals, links) }
}
