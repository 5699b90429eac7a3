# Reviews

## 2027-01-07, after acknowledgments were added

**No bug found.**

### What was tried
- 30,000 random catalogs against a separate model, with cycles, translations, nested terms, missing
  licenses, untraceable owners, answers and acknowledgments. Verdicts, removals, licenses, grants and
  attribution lists all matched. Leaving out the acknowledgments changed nothing else. Each document's
  requests gained it something, and none was needless. On 10,000 of them, granting an edition's list
  gave every document at least its own best outcome.
- Odd input: repeated fields, nulls, a byte-order mark, a file cut short or given twice, bad UTF-8, odd
  and deeply nested terms, acknowledgments with marks, joiners and line breaks, and 3,000 faulty answers.
- The command with a link, a pipe, a folder, a full disk and its own output, and the library from
  another project.
- Size: 100,000 documents, excerpts in one document, licenses, refusals or acknowledgments each took
  under 2 seconds.

### For the owner to decide
These all follow README.md or NOTES.md, but could hurt a user. The likeliest to matter come first.

1. **An acknowledgment spreads to a source's other texts.** Two documents have the source "Anonymous".
   One is CC-BY, and the other relies on a grant. The edition's only entry is
   `Anonymous (by kind permission of Harbor Press)`, which reads as if it covered both. The ticket says
   that a text with no such grant "is credited as now", and SPEC.md that a source is named once. This is
   the open question in NOTES.md.
2. **A letter can be cited without its acknowledgment.** L-1 is entered as two answers about one work:
   `adapt`, with an acknowledgment, and `sell`, without. An edition that only needs `sell` prints
   `by grant L-1` and the bare source, with no warning. Curators have to repeat the words on each answer.
3. **Licenses that can't be combined are admitted together.** A document under one share-alike license
   quotes a work under another, and both have the obligation `share-alike`, which the edition accepts.
   It's admitted whole. NOTES.md has a way around this, but README.md doesn't mention it.
4. **Nobody is told that an untraceable work only lacks a row in the table,** though adding one takes no
   owner. An untraceable document under `CC-BY-4.0`, which the table lacks, is excluded for "unknown
   terms", with `Worth requesting: none`. If another document asks for that row, the request doesn't
   list the untraceable one among those it would help.
5. **A slip in an answer's words goes unnoticed.** After a refusal of `Sell`, which no license or edition
   mentions, `sell` is requested again.
6. **A large work that many documents quote is slow, even if it's removed.** 40,000 documents that each
   lose one passage from an anthology with 3,000 excerpts take about a minute for one edition. Without
   the anthology's excerpts they take 0.3 seconds.
7. **Many grants for one work cost more than README.md said.** 1,000 with different refs, all relied on
   by 100,000 documents, took 25 seconds, or 50 to 70 with acknowledgments, and about 6 GB either way.
   The report is 600 MB. README.md gave 10 and 30 seconds.
8. **Tidying can change a Japanese name's character.** A source written with U+FA19, the older form of
   神, is credited with U+795E. NOTES.md only mentions accents, spacing and marks.
9. **A contradiction is missed if the catalog lists no editions.** A grant and a refusal of the same
   permission are both accepted, and in an edition that a library caller passes, the grant wins.
