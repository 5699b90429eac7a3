# Notes

## Open questions
- **Is "CC-BY OR Mystery" a text with unknown terms?** We say yes. One license that isn't in the
  table makes all of a text's terms unknown, even where a known alternative would do. A row in the
  table settles it.
- **May any text be published with a passage cut out of it?** The spec doesn't say, but a "no
  derivatives" license forbids that. So the curators name the permissions that cutting takes, and
  those that translating takes. Either list may be empty.
- **Can two licenses conflict with each other?** We only compare each license with the edition. To
  keep two share-alike licenses apart, give each an obligation of its own, and have an edition accept
  just one.
- **How much of a work does an excerpt or a translation hold?** We assume all of it, with everything
  that it quotes, and that a translation translates those quotations too. If it holds less, list that
  part as a work of its own.
- **Are "Li Wen" and "LI WEN" one source?** We say no, and credit both, since merging two people would
  lose a credit.
- **Should ids or passage names that only look alike be refused?** We accept them, so one work can have
  two passages called "café" whose accents are encoded differently. The report can't show which to remove.
- **Is permission to cut worth requesting?** We never ask for it, since requests aim to admit a document
  whole. But if a quotation's owner can't be found, it may be the only way to admit the rest.
- **Must requests be the fewest possible?** We weigh each `OR` by itself, so for
  "(A OR D) AND (B OR D) AND (C OR D)" we may ask about A, B and C where D alone would do.

## Rules that must always hold
1. A text with unknown terms is never admitted, as a document, as a passage, or as the original of a
   translation.
2. Every retained passage permits the edition's uses, however deep inside other excerpts it is, and
   asks for nothing that the edition won't do.
3. Nothing is translated or cut unless its terms allow that.
4. An attribution list names every required source exactly once, and none that was removed.
5. Nothing is excluded or removed if its terms offer a way to keep it.
6. If all of a document's requests are granted, it's admitted whole, and none of them is needless.

## Other rules
- Ids, license names, permissions and obligations match only if they're spelled exactly alike.
- Two sources are the same if they differ only in spacing, in how an accent is encoded, or in direction
  marks, soft hyphens and zero-width spaces. Those marks are left out of the credit. Joiners and
  variation selectors are part of the spelling.
- A name is blank if it has only spaces and invisible characters.
- A license's name has only ASCII letters, digits and `. + - _`. Terms can't nest 100 parentheses deep.
- The whole catalog is refused for an unknown field, a name that's listed twice, terms that can't be
  parsed, an edition with no uses, or a work that's a translation of itself, however indirectly.
- Works may quote each other, or themselves.
- A work that one document holds both as written and in translation is judged separately for each.
- A source is credited if any retained text needs it, even if another of its texts was removed.
- A document's texts are listed nearest first, with an original before the excerpts beside it.
  Sources are listed in the order of the first texts that need them, and of the documents.
- The reason for a refusal names the nearest of a text and its originals whose terms are unknown or
  don't suit. Only if there's none does it name the nearest that may not be cut. It says if that text
  is in translation, since the work may be fine as written.
- Among alternatives, a request is for the one with the fewest permissions and waivers to ask for.
- A work with unknown terms gets a request to find them out. They may then turn out not to suit.
  Its other requests suppose that they will, so "NC AND Mystery" asks for an exception to NC too, and
  "NC OR Mystery" doesn't.
- A document's requests name a missing license for each work that has it, though one row settles them
  all. An edition's list has that row once, under the first such work.
- In an edition's list, a request is for each document that has a request which it would settle. So an
  exception for a translation also counts documents that need less of the same exception. It doesn't
  count those that asked about another of the work's licenses.
- The text report quotes an id, a permission or an obligation as JSON does, unless it's one plain word.
  A passage's name is always quoted. Any control character or direction mark that's left is shown as
  U+FFFD. The JSON keeps them.
