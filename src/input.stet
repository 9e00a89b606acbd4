// What the readers of the two input files share.
import text_search
import unicode

// A mistake that concerns the whole file has no line.
pub data Mistake { line: Int?, message: Text }

// These come unseen with pasted text. They have to go before a file is parsed, since one beside a
// quote would stop it from being a quote, and `tidy` would turn one into a space.
pub fn without_direction_marks(text: Str) -> Text {
  unicode.split_where(text, c => is_direction_mark(c)).join("")
}

fn is_direction_mark(c: Char) -> Bool {
  c is '\u{61c}' | '\u{200e}' | '\u{200f}' | '\u{202a}'..='\u{202e}' | '\u{2066}'..='\u{2069}'
}

// Trims a text, and turns each run of spaces, line breaks and control characters into one space.
pub fn tidy(text: Str) -> Text {
  words = unicode.split_where(text, c => c.is_space() or c.is_unsafe_to_print())
  words.filter(word => not word.is_empty()).join(" ")
}

// Keywords, topics and languages match whatever their case and accents.
pub fn key_of(text: Str) -> Text { text_search.fold(visible(text)) }

// Names match whatever their case, but their accents count.
pub fn name_key(name: Str) -> Text { unicode.name_key(visible(name)) }

// Two texts that look the same on paper mustn't differ by a character that nobody can see.
fn visible(text: Str) -> Text {
  tidy(unicode.split_where(tidy(text), c => unicode.is_default_ignorable(c)).join(""))
}

// The people who have been listed so far. Nobody can be in two places, and two cards with the same
// name couldn't be told apart, so each name may only be listed once.
pub type Names { keys: Set<Text> }

pub fn Names.new() -> Names { Names { keys: Set() } }

pub fn Names.add(edit self, name: Str, line: Int?) {
  if not @keys.add(name_key(name)) {
    fail Mistake {
      line,
      message: "\"{name}\" is already listed. If these are two people, add something to one name",
    }
  }
}

expect tidy(" Ana\u{a0} María\n\u{1b}Soto ") == "Ana María Soto"
expect key_of(" Kreyòl") == key_of("KREYOL")
