// What the curators supply. It's plain data, which a caller can build or read from JSON.
import json { Json }
import ./spelling

pub type Name = Text where spelling.is_visible(it), "can't be blank"

// With no uses to permit, even "all rights reserved" would pass.
pub type Uses = List<Text> where it.size > 0, "can't be empty"

// Permissions and obligations are the curators' own words. None has a built-in meaning.
pub data Catalog is Json {
  licenses: List<License>,
  to_translate: List<Text>,  // the permissions that it takes to publish a text in translation
  to_cut: List<Text>,  // the permissions that it takes to publish a text with a passage removed
  editions: List<Edition>,
  documents: List<Entry>,         // the candidates for each edition
  other_works: List<Entry> = [],  // works that are only quoted or translated
  answers: List<Answer> = [],
}

pub data License is Json {
  name: Name,
  permits: List<Text>,
  needs_attribution: Bool,
  obligations: List<Text> = [],  // those other than attribution, which every edition gives
}

pub data Edition is Json {
  name: Name,
  uses: Uses,                // the permissions that it needs of every text
  accepts: List<Text> = [],  // the obligations that it will meet
}

pub data Entry is Json {
  id: Name,
  source: Name,  // how an attribution list names it
  terms: Text? = none,
  translation_of: Name? = none,
  excerpts: List<Excerpt> = [],
  untraceable: Bool = false,  // the curators have given up on finding its owner
}

// A named passage that's taken from another work.
pub data Excerpt is Json { passage: Name, from: Name }

// What an owner said about amending one license of one work.
pub data Answer {
  ref: Name,  // the curators' name for the letter, which several answers may share
  work: Text,
  license: Text,
  outcome: Outcome,
  permissions: List<Text> = [],
  waivers: List<Text> = [],      // of obligations
  editions: List<Text>? = none,  // none means all of them
  acknowledgment: Text? = none,  // the words that the owner asks for in return for a grant
}

// A null isn't taken for a missing list, since that would open a grant to every edition.
Answer is Json { null_is_none = false }

pub type Outcome = granted | refused

pub fn Answer.applies_in(self, edition: Edition) -> Bool {
  if @editions is some(named) { named.has(edition.name) } else { true }
}

// A misspelled field is refused, since skipping "excerpt" would hide the passages that it lists.
pub fn read(source: [u8]) -> Catalog fails json.Error { json.decode_strict<Catalog>(source) }
