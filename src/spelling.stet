// The Unicode rules for names: which are blank, and which spellings count as the same.
import unicode

pub fn is_visible(name: Str) -> Bool {
  name.chars.any(c => not c.is_space() and not unicode.is_default_ignorable(c))
}

// Two spellings that differ only in spacing, in layout marks, or in how an accent is encoded, are
// one source, or one acknowledgment.
pub fn standard_spelling(written: Str) -> Text {
  unmarked = unicode.split_where(written, is_layout_mark).join("")
  with_composed_accents(unicode.words(unmarked).join(" "))
}

// This is NFC, except that NFC would replace a compatibility ideograph with another form of that
// character, which can make it someone else's name. No accent composes with one, or across it.
fn with_composed_accents(text: Str) -> Text {
  var composed = "", rest = text
  while not rest.is_empty() {
    (ordinary, after) = unicode.split_prefix_where(rest, c => not is_compatibility_ideograph(c))
    (ideographs, later) = unicode.split_prefix_where(after, is_compatibility_ideograph)
    composed.add(unicode.nfc(ordinary))
    composed.add(ideographs)
    rest = later
  }

  composed
}

fn is_compatibility_ideograph(c: Char) -> Bool {
  c is '\u{f900}'..='\u{faff}' | '\u{2f800}'..='\u{2fa1f}'
}

// These can't be seen, and come along when a name is pasted. Joiners and variation selectors aren't
// among them, since those are part of how a name is spelled.
table is_layout_mark(c: Char) -> Bool {
  '\u{ad}' or '\u{200b}' or '\u{2060}' or '\u{feff}' => true  // where a line may break, or may not
  '\u{61c}' or '\u{200e}' or '\u{200f}' => true               // which way it runs
  '\u{202a}'..='\u{202e}' or '\u{2066}'..='\u{2069}' => true  // which way a part of it runs
  else                                  => false
}
