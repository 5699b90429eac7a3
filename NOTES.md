# Notes

## Open questions
- **Is "CC-BY OR Mystery" a text with unknown terms?** We say yes. One license that isn't in the
  table makes all of a text's terms unknown, even where a known alternative would do. A row in the
  table settles it.
- **May any text be published with a passage cut out of it?** The spec doesn't say, but a "no
  derivatives" license forbids that. So the curators name the permissions that cutting takes, and
  those that translating takes. Either list may be empty.
- **Can two licenses conflict with each other?** We only compare each license with the edition. To
  keep two share-alike licenses apart, give each an obligation of its own, and have an edition accept
  just one.
- **How much of a work does an excerpt or a translation hold?** We assume all of it, with everything
  that it quotes, and that a translation translates those quotations too. If it holds less, list that
  part as a work of its own.

## Rules that must always hold
1. A text with unknown terms is never admitted, as a document, as a passage, or as the original of a
   translation.
2. Every retained passage permits the edition's uses, however deep inside other excerpts it is, and
   asks for nothing that the edition won't do.
3. Nothing is translated or cut unless its terms allow that.
4. An attribution list names every required source exactly once, and none that was removed.
5. Nothing is excluded or removed if its terms offer a way to keep it.
6. If all of a document's requests are granted, it's admitted whole, and none of them is needless.
