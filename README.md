# Corpus License Admission

Curators of a research corpus often publish it in several editions, such as an open one and an academic
one. Each text has its own license terms, and may quote or translate others that have theirs. This
library, and its small command, work out which texts may enter each edition. For each document the
verdict is **admit**, **admit with named passages removed** or **exclude**. You also get the list of
sources to credit, and the permissions that are worth requesting.

## An example

You describe your licenses, editions and texts in a JSON file, the *catalog*. This one is
demo/small.json. Its only edition needs the right to share and to sell every text.

```json
{
  "licenses": [
    {"name": "CC-BY", "permits": ["share", "sell", "adapt"], "needs_attribution": true},
    {"name": "CC-BY-NC", "permits": ["share", "adapt"], "needs_attribution": true}
  ],
  "to_translate": ["adapt"],
  "to_cut": ["adapt"],
  "editions": [{"name": "open", "uses": ["share", "sell"]}],
  "documents": [
    {"id": "tale", "source": "Mara Ilves", "terms": "CC-BY-NC OR CC-BY"},
    {"id": "essay", "source": "Tom Okafor", "terms": "CC-BY",
     "excerpts": [{"passage": "epigraph", "from": "poem"}]},
    {"id": "pamphlet", "source": "Anonymous"}
  ],
  "other_works": [{"id": "poem", "source": "Li Wen", "terms": "CC-BY-NC"}]
}
```

Build the command, and give it the catalog:

```sh
stet build
tmp/main demo/small.json
```

It prints this report:

```text
Edition: open

Documents:
  tale: admit
    use tale under CC-BY
  essay: admit with 1 passage removed
    remove "epigraph" from essay, since poem has no terms that suit this edition
    use essay under CC-BY
  pamphlet: exclude, since pamphlet has unknown terms

Attribution:
  Mara Ilves
  Tom Okafor

Worth requesting:
  poem (Li Wen): ask to permit sell, as an exception to CC-BY-NC
    for essay
  pamphlet (Anonymous): find out its terms
    for pamphlet
```

The tale offers two licenses, and only the second permits selling, so that one is chosen. The essay
quotes a poem that may not be sold. Its own license permits cutting it, so it's admitted without that
passage, and the poet isn't credited. The pamphlet states no terms, so it's excluded. The last list says
what to ask for, so that the essay and the pamphlet could be admitted whole.

## Running it

The command reviews every edition, unless you name one with `--edition open`. With `--json`, it prints
one line of JSON for each edition. Give `-` in place of a file to read the catalog from standard input.
demo/catalog.json is a larger catalog to start from, and demo/report.txt is its report.

The command exits with 0 whatever the verdicts are, with 1 for an invalid catalog, with 2 for wrong
arguments or a file that it can't read, and with 3 if output was lost.

To call the library from your own Stet project, run `stet add DIR corpus/admit` there, where DIR is this
folder, and write `import corpus/admit`. Check a catalog with `admit.Corpus(catalog)`. Then use
`admit.decide(corpus, edition, id)` for one document, or `admit.review_edition(corpus, edition)` for
all of them. admit.stet has all that you can call, and demo/decide.stet is a whole example. The library
does no input or output.

## The catalog

Permissions and obligations are your own words, and none has a built-in meaning. Fields in brackets are
optional.

| Field | What it holds |
|-|-|
| `licenses` | For each: `name`, what it `permits`, whether it `needs_attribution`, and its other [`obligations`] |
| `to_translate` | The permissions that it takes to publish a text in translation |
| `to_cut` | The permissions that it takes to publish a text with a passage removed, at any depth |
| `editions` | For each: `name`, the `uses` that every text has to permit, and the obligations that it [`accepts`] |
| `documents` | The candidates. For each: `id`, the `source` to credit, [`terms`], the work that it's a [`translation_of`], its [`excerpts`], each with a `passage` name and the work that it's `from`, and whether its owner is [`untraceable`] |
| [`other_works`] | Works that are only quoted or translated, in the same form |
| [`answers`] | What owners have said. For each: your `ref` for the letter, the `work`, the `license`, an `outcome` of `granted` or `refused`, the [`permissions`] and [`waivers`] that it's about, the [`editions`] where it applies, if not in all, and a grant's [`acknowledgment`] |

## How a document is decided

A license *suits* an edition if it permits all of the edition's uses, and has only obligations that the
edition accepts. For a text that's translated or cut, it also has to permit all of `to_translate` or
`to_cut`. The texts that an edition keeps are said to be *retained*.

**Terms** are license names joined by `AND` and `OR`, with parentheses, as in
`CC-BY OR (Archive AND CC0)`. `AND` binds tighter. The first alternative that suits the edition is
chosen, so write them in the order that you prefer.

**A text with unknown terms** is never admitted. Terms are unknown if they're missing or blank, or if
the work isn't listed at all. They're also unknown if they name any license that isn't in the table, as
`CC-BY OR Mystery` does. Terms that are just the word `unknown`, in any case and with any spaces around
it, count as blank, even if the table has a license of that name. Within longer terms, even `(unknown)`,
it's a license's name, and no other word is special. So don't add a row for a word such as `TBD`, though
a request may suggest it.

**A translation** needs both its own terms and its original's to suit. If the original can't be
published, nor can the translation. A catalog can't say whether a quotation was translated, so every
excerpt that's listed on a translation or its original counts as in translation, with all that it holds.
If a quotation wasn't translated, list it on a work that holds both it and the translation as excerpts.

**A passage** that can't be published is removed. If the text around it may not be cut, that text goes
too, and so on out to the document. A passage is named by the text that quotes it, and has to be removed
wherever the document holds that text. A work as written and the same work in translation are two texts,
which are judged separately, so remove the passage only from the one that's named.

**The attribution list** names the source of each retained text whose chosen licenses need attribution.
It names each source once. The report prints the edition's list, and the JSON has each document's too.

**Requests** say what would let a document keep more. A request may be to ask an owner for an exception
to a license, to find out a work's terms, or to add a work or a license to the catalog. Together, a
document's requests would give it its *best outcome*. That's the one it would get if all that may still
be requested were granted, and any unknown terms that may be asked about turned out to suit. If passages
would still go, the requests can include permission to cut. If the document would still be excluded, or
would gain nothing, it has no requests. An edition's list puts those that help the most documents first.

## Recording what owners say

When an owner replies, add the reply to the catalog's `answers`, and run the command again. In the
example, this answer would let the essay in whole:

    "answers": [
      {"ref": "L-1", "work": "poem", "license": "CC-BY-NC", "outcome": "granted",
       "permissions": ["sell"], "acknowledgment": "by kind permission of Harbor Press"}
    ]

**A grant** amends one license for one work, as written and in translation. It doesn't reach the work's
original or what it quotes. Grants add up, and count when an alternative is chosen. A text *relies on* a
grant if that supplies something which the text needs and its chosen license lacks. The text's line then
cites the grant, as in `use poem under CC-BY-NC by grant L-1`. The JSON has those refs in `grants`.

**An acknowledgment** is the wording that an owner asks for in return. It follows the source in the
attribution list of each document and edition that relies on its grant, as in
`Li Wen (by kind permission of Harbor Press)`, even if the licenses need no attribution. A source is
still named once. All the acknowledgments that its retained texts owe share the parentheses, joined by
`; `, in the order that the grants are listed and without repeats. Their spelling is tidied and compared
as a source's is, by the rules in NOTES.md. If one of a letter's grants about a work has an
acknowledgment, they all need one, though the words may differ. Use a separate ref for a part of a
letter that needs no acknowledgment.

**A refusal** changes no verdict, but what was refused isn't requested again. If you've given up on
finding an owner, mark the work as `untraceable`. That changes no verdict either, and nothing more is
requested about the work.

**An answer makes the catalog invalid** in any of these cases:
- Its work or one of its editions isn't listed, or its list of editions is empty.
- Its license isn't both in the table and in the work's terms.
- It has neither a permission nor a waiver.
- Its acknowledgment is blank, or it's a refusal with an acknowledgment.
- It's a grant with no acknowledgment, and another grant with the same ref and work has one.
- It grants what another answer refuses in the same edition.
- It uses a word that the catalog doesn't. Each permission has to be in a license's `permits`, a listed
  edition's `uses`, `to_translate` or `to_cut`, and each waiver in a license's `obligations`. A
  permission that's used only by an edition that a caller passes doesn't count.

test/cases/ has more catalogs with answers, and their reports.

## Limits

- Licenses are compared with the edition, and never with each other. So two share-alike licenses that
  can't be combined may be admitted together. To keep them apart, give each an obligation of its own,
  and have an edition accept just one of those.
- An excerpt or a translation is taken to hold all of its work, with everything that the work quotes. If
  it holds less, list that part as a work of its own.
- For that reason, a work that quotes its own translation can lose it. The translation is taken to hold
  a translation of itself, which its license may not allow. For a bilingual edition, list the original
  alone as a work of its own, and have one document quote both that and its translation.
- An untraceable work that only lacks a row in the table gets no hint of that, though adding the row
  takes no owner. The report just says that it has unknown terms.
- A contradiction between answers is only looked for in the editions that the catalog lists. If it lists
  none, the contradiction is missed, and the grant wins in an edition that a caller passes.
- Some catalogs are slow to review, as the last section describes.

## What's proved

Stet's prover has checked these statements for every catalog and edition, whenever the library returns
a result. `stet prove` checks them again, and `stet test --scripts` runs the tests.

- A `Corpus` has exactly its catalog's licenses, editions, documents, works and answers, and each work
  has its entry's source, terms, original and excerpts. So no listed excerpt or original goes unjudged.
- No accepted answer names a permission or an obligation that the rest of the catalog never mentions.
  This is checked on every catalog, and it's proved that the check misses none.
- A text with unknown terms is never admitted, whether as a document, a passage or an original,
  and whatever has been granted.
- If you remove the passages that a decision names, every text that's left, at any depth, is under
  licenses that meet its terms, permit the edition's uses and ask only for what the edition accepts.
  They also permit translating it and cutting it, where that's done. Only a grant that names that work
  and license, and applies in that edition, can make up for what a license lacks.
- Nothing inside a translation is kept, at any depth, unless its licenses or a grant allow translating
  it. That goes for the translation's own excerpts as well as its original.
- A text counts as cut just if a passage is removed from it, or from a text inside it.
- A text's licenses are those of the first alternative that suits, at each `OR`, counting grants. It
  cites exactly the grants that it relies on.
- A document is only excluded, or a passage removed, if there's no way to keep it under those rules.
  Nor is there a way to keep the text that the reason blames. Refusals and untraceable owners play no
  part in those rules.
- The attribution list of a document or an edition credits just the sources of retained texts whose
  chosen licenses need attribution, or that rely on a grant with an acknowledgment. So it has none
  that's only in a removed passage. Each source gets one line, and no line is repeated, so two sources
  share a line if their credits read exactly alike.
- A source's line starts with the source, and holds the acknowledgment of each grant that its retained
  texts rely on. A grant that they don't rely on adds nothing. With no acknowledgment, the line is just
  the source.
- A text that cites a letter carries an acknowledgment from it, if any of that letter's grants about its
  work has one.
- No request is about an untraceable work, or for anything that was refused for that work, license and
  edition.
- A document's requests aim at its best outcome: no other allowed requests would keep a text that it
  loses, or leave whole a text that it cuts. Untraceable works with unknown terms are an exception, as
  described below.
- If all of a document's requests are granted, every text in that outcome has terms that suit. If one
  permission or waiver is withheld, or one question goes unanswered, some text doesn't.
- A document that's admitted whole has no requests. If nothing in the catalog is refused or
  untraceable, every other document has some, and they're for admitting it whole.
- Each request in an edition's list comes from one of its documents. That the list leaves out nothing
  that they need is only tested. It's the only list of requests that the text report prints.
- The text report has a line for each verdict, each removal and each entry in the edition's attribution
  list.

## Where the proofs stop, and what's only tested

- **Reading.** The proofs start from a `Catalog`, and take "terms", "source" and "acknowledgment" to
  mean whatever the parser and the matching of spellings return. Those two, and reading the JSON, are
  tested, and so is which terms count as blank. The parser is tried on every run of up to seven words
  from a set of six.
- **Refusing.** It's proved that a catalog is refused for an answer's unknown word, or for a grant with
  no acknowledgment where its letter has one. Which others are refused, that the rest are accepted, and
  what the error says are tested.
- **Granting.** The proofs about requests suppose that a grant amends one license for one work, and that
  whatever was unknown turns out to allow everything and to hold no further texts. Tests amend generated
  catalogs in that way, and decide again. It's only tested that no request is repeated, and that the
  alternative with the least to ask is the one that's requested.
- **Licenses that are missing from the table.** A document asks for one under each traceable work that
  names it. The proofs count each of those requests as needed, though adding the license once settles
  them all. Adding it can also save an untraceable work. It's proved that a document only counts on that
  if it requests the license for another work. It's only tested that it does count on it when its best
  outcome keeps that other work. Otherwise the license isn't requested, even if it would help.
- **Reasons and orders.** Which text a reason blames and for what, the order of texts, removals, grants
  and sources, and an edition's list of requests are compared with a plain model. The generated catalogs
  vary the table, the editions, `to_translate`, `to_cut`, nested terms, answers and untraceable owners.
- **Acknowledgments.** That a line prints each of them once, in order, with nothing else but the
  parentheses and semicolons, is compared with the model. That they change no verdict, license or
  request is tested on generated catalogs. The proved rules for those hold with or without them.
- **Printing.** What the report's lines say, which document they're under, and that there are no
  others are tested, by reading generated reports back, with odd names too. The JSON, the command and
  calling the library from another project are only tested.
- **Finishing.** It's only tested that a result always comes, with no crash. A script runs 100,000
  documents, and translations and excerpts that are tens of thousands deep.

That no name is blank, and that an edition has some uses, are checked at run time, as a catalog is read
or built.

## Speed and memory

100,000 documents with two excerpts each take about a second and 250 MB for an edition. Each decision
goes through all that its document holds, even what's removed, so the cost grows with the total of
those. A chain of 2,000 documents that each quote the next takes 2 seconds and 630 MB, and one that's
twice as long takes four times as much.

Requests are slow for a much-quoted work whose terms join very many unsuitable licenses by `AND`. With
100 such licenses, and 10,000 documents that quote the work, an edition takes about 18 seconds.

100,000 answers about as many works add little, though checking them takes about 20 MB for each edition
that they apply in. A work's answers are gone through whenever it's judged, so 1,000 about one work that
100,000 documents quote take up to 10 seconds. If all of them are relied on and have different refs,
that's about 25 seconds and 6 GB, or a minute if each has an acknowledgment. 100,000 acknowledgments for
as many works add 0.2 seconds and 100 MB.
