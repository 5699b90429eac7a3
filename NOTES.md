# Notes

## Open questions
None.

## Rules that must always hold
1. A text with unknown terms is never admitted, as a document, as a passage, or as the original of a
   translation, whatever has been granted.
2. Every retained text, however deep inside other excerpts it is, has terms that permit the edition's
   uses and ask for nothing that the edition won't do. They also permit translating it and cutting it,
   where that's done, and all that's inside a translation counts as translated. A grant counts as part
   of the terms, but only for the work, license and editions that it names.
3. Nothing is excluded or removed if its terms offer a way to keep it.
4. An attribution list names every required source exactly once, and none that was removed.
5. A document or an edition carries the acknowledgments of just the grants that it relies on, and a text
   that cites a letter carries one if that letter has one for its work. Acknowledgments affect only the
   attribution lists.
6. If all of a document's requests are granted, it gets its best outcome, and none of them is needless.
   With nothing refused or untraceable, that's being admitted whole.
7. Nothing that was refused is requested again, and nothing is requested about an untraceable work.
   Refusals and untraceable owners affect only the requests.
8. No accepted answer names a permission or an obligation that the rest of the catalog never mentions.

## Other rules
- Ids, passage names, refs, license names, permissions and obligations match only if they're spelled
  exactly alike. Two that only look alike are accepted, and print alike.
- Two sources are the same if they differ only in spacing, in how an accent is encoded, or in direction
  marks, soft hyphens and zero-width spaces. Those marks are left out of the credit. Joiners and
  variation selectors are part of the spelling, and so is case: "Li Wen" and "LI WEN" are two sources.
  Characters from U+F900 to U+FAFF and from U+2F800 to U+2FA1F, such as the older form of 神, are
  printed and compared as they're written.
- A name or an acknowledgment is blank if it has only spaces and invisible characters.
- The spaces in blank terms, or around `unknown`, may be any of Unicode's, including zero-width ones.
- A license's name has only ASCII letters, digits and `. + - _`. Terms can't nest 100 parentheses deep.
- The whole catalog is refused for an unknown field, a name that's listed twice, terms that can't be
  parsed, an edition with no uses, or a work that's a translation of itself, however indirectly.
- A catalog that's refused for its answers names every answer at fault, with the first fault of each.
  A missing acknowledgment comes last, and an unknown word just before it. Only the first such word is
  named, taking permissions before waivers.
- An answer's `editions` can't be null, since that would open a grant to every edition. Nor can its
  `acknowledgment`.
- An answer with no `editions` also applies in one that a caller passes and the catalog doesn't list.
- Works may quote each other, or themselves.
- A grant's acknowledgment counts even if it's blank, or the grant has another fault. So its letter's
  grants about that work are at fault too if they have none. One on a refusal doesn't count.
- A document's texts are listed nearest first, with an original before the excerpts beside it.
  Sources are listed in the order of the first texts that need them, and of the documents.
- The reason for an exclusion or a removal names the nearest of a text and its originals whose terms are
  unknown or don't suit. Only if there's none does it name the nearest that may not be cut. It says if
  that text is in translation, since the work may be fine as written.
- Among the alternatives that need nothing refused, a request is for the one with the fewest permissions
  and waivers still to ask for. Each `OR` is weighed by itself, so for
  "(A OR D) AND (B OR D) AND (C OR D)" we may ask about A, B and C where D alone would do.
- A document's requests are in the order of the texts that its best outcome keeps.
- A work with unknown terms gets a request to find them out. They may then turn out not to suit.
  Its other requests suppose that they will, so "NC AND Mystery" asks for an exception to NC too, and
  "NC OR Mystery" doesn't.
- An edition's list of requests has a missing license once, under the first traceable work that asks
  for it.
- In an edition's list, a request is for each document that has a request which it would settle. So an
  exception for a translation also counts documents that need less of the same exception. It doesn't
  count those that asked about another of the work's licenses. The smaller exception is still listed.
- The text report quotes an id, a ref, a permission or an obligation as JSON does, unless it's one plain
  word. A passage's name is always quoted. Any control character or direction mark that's left is shown
  as U+FFFD. The JSON keeps them.
- If `--edition` is given twice, the last one counts.
