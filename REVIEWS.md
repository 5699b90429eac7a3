# Reviews

## 2027-01-07, after acknowledgments were added

**No bug found.**

### What was tried
- 30,000 random catalogs against a separate model, with cycles, translations, nested terms, missing
  licenses, untraceable owners, answers and acknowledgments. Verdicts, removals, licenses, grants and
  attribution lists all matched. Leaving out the acknowledgments changed nothing else. Each document's
  requests gained it something, and none was needless. On 10,000 of them, granting an edition's list
  gave every document at least its own best outcome.
- Odd input: repeated fields, nulls, a byte-order mark, a file cut short or given twice, bad UTF-8, odd
  and deeply nested terms, acknowledgments with marks, joiners and line breaks, and 3,000 faulty answers.
- The command with a link, a pipe, a folder, a full disk and its own output, and the library from
  another project.
- Size: 100,000 documents, excerpts in one document, licenses, refusals or acknowledgments each took
  under 2 seconds.

### For the owner to decide
These all follow README.md or NOTES.md, but could hurt a user. The likeliest to matter come first.

1. **An acknowledgment spreads to a source's other texts.** Two documents have the source "Anonymous".
   One is CC-BY, and the other relies on a grant. The edition's only entry is
   `Anonymous (by kind permission of Harbor Press)`, which reads as if it covered both. The ticket says
   that a text with no such grant "is credited as now", and SPEC.md that a source is named once. This is
   the open question in NOTES.md.
2. **A letter can be cited without its acknowledgment.** L-1 is entered as two answers about one work:
   `adapt`, with an acknowledgment, and `sell`, without. An edition that only needs `sell` prints
   `by grant L-1` and the bare source, with no warning. Curators have to repeat the words on each answer.
3. **Licenses that can't be combined are admitted together.** A document under one share-alike license
   quotes a work under another, and both have the obligation `share-alike`, which the edition accepts.
   It's admitted whole. NOTES.md has a way around this, but README.md doesn't mention it.
4. **Nobody is told that an untraceable work only lacks a row in the table,** though adding one takes no
   owner. An untraceable document under `CC-BY-4.0`, which the table lacks, is excluded for "unknown
   terms", with `Worth requesting: none`. If another document asks for that row, the request doesn't
   list the untraceable one among those it would help.
5. **A slip in an answer's words goes unnoticed.** After a refusal of `Sell`, which no license or edition
   mentions, `sell` is requested again.
6. **A large work that many documents quote is slow, even if it's removed.** 40,000 documents that each
   lose one passage from an anthology with 3,000 excerpts take about a minute for one edition. Without
   the anthology's excerpts they take 0.3 seconds.
7. **Many grants for one work cost more than README.md said.** 1,000 with different refs, all relied on
   by 100,000 documents, took 25 seconds, or 50 to 70 with acknowledgments, and about 6 GB either way.
   The report is 600 MB. README.md gave 10 and 30 seconds.
8. **Tidying can change a Japanese name's character.** A source written with U+FA19, the older form of
   神, is credited with U+795E. NOTES.md only mentions accents, spacing and marks.
9. **A contradiction is missed if the catalog lists no editions.** A grant and a refusal of the same
   permission are both accepted, and in an edition that a library caller passes, the grant wins.

## 2027-01-07, a second look at the same code

**No bug found.** This review looked where the one above didn't, and its nine points still stand.

### What was tried
- The curators' routine, on 6,000 random catalogs with two editions: answer one request at random, and
  decide again until none is left, 42,000 answers in all. Every request could be entered as it was
  worded, none came back once it was answered, and no document ever lost a text. An edition's list always
  had an entry for each of its documents' requests.
- At each of those steps, shuffling the licenses, works, excerpts and answers changed no verdict,
  license, grant or credit, and no document's requests, apart from their order.
- Every Unicode character in a source, against Python's normalization. The text report differed from the
  JSON only for control characters and 128 private-use ones, from U+10FE80.
- Each field of a catalog left out, or given 15 odd values. Terms with comments, a NUL, commas or `WITH`
  are refused, and never read in part.
- Odd and repeated options, closed input and output, UTF-16, and Windows line ends.
- From another project: a catalog and a review written as JSON and read back, an unlisted document or
  edition, and 200,000 calls of `decide`, which matched `review_edition` and took about a second.
- Size: a million documents took 8 seconds and 2.2 GB, and 1,000 editions of 2,000 documents took 6
  seconds. 100,000 missing licenses, unlisted works or translations of one work each took under a second.

### For the owner to decide
None of these breaks SPEC.md, README.md or NOTES.md, but each could hurt a user. The likeliest to matter
come first.

1. **A quotation that's listed on a translation is taken to be untranslated.** A translated essay quotes
   a CC-BY-ND poem, which the translator translated too. If curators list the excerpt on the translation,
   which is the text that they have in hand, it's admitted whole, with `use poem under CC-BY-ND`. The
   passage is only removed if it's listed on the original. If it's listed on both, the report says both
   to remove it and to use the poem, and credits the poet. README.md doesn't say where to list it.
2. **A bilingual edition loses its facing translation.** A CC-BY work quotes a CC-BY-ND translation of
   itself. The translation is removed, since it "holds a passage that would have to be removed", and its
   translator is to be asked for `adapt`. No such passage exists: the translation is taken to hold all of
   the work, and so a translation of itself. NOTES.md has the way around it, which is to list the
   original alone as a work of its own, but the report gives no hint of that.
3. **`--edition` given twice drops the first.** `-e open -e academic` prints only the academic edition,
   and exits with 0.
4. **One owner can be listed twice for the same permission.** A poem's license lacks `sell` and `adapt`.
   One document quotes it, and another translates it. The edition's list has both "permit sell, adapt"
   and "permit sell", and doesn't say that the first makes the second needless.
5. **Requests are slow for a work that combines very many licenses.** A collection's terms join one
   consent form for each speaker by `AND`, none of them permits `sell`, and 10,000 documents quote it.
   With 50 forms an edition takes 3 seconds, with 100 it takes 19, and with 200 it takes two minutes. If
   all 200 suit, it takes 4 seconds. This isn't counted as a bug, since it takes hundreds of different
   licenses on one work, but README.md doesn't mention the cost.
