// What a reader can see of the name of a member or a kind of work. These tests aren't in a `where`,
// since a name that's already saved has to load even if it fails them.
import calls
import unicode

// A name without its capitals, its extra spaces or its invisible characters.
pub type Look { words: Text, may_have_more_gaps: Bool }

pub fn look_of(name: Str) -> Look {
  var visible = "", may_have_more_gaps = false
  for character in name.chars {
    if is_gap(character) {
      visible.push(' ')
    } else if is_gap_or_nothing(character) {
      may_have_more_gaps = true
    } else if not unicode.is_default_ignorable(character) {
      visible.push_char(character)
    }
  }

  Look { words: unicode.name_key(unicode.words(visible).join(" ")), may_have_more_gaps }
}

// If a name's gaps depend on the font, they can't be relied on to tell it from another.
pub fn Look.is_like(self, other: Look) -> Bool {
  if not @may_have_more_gaps and not other.may_have_more_gaps { return @words == other.words }
  @words.replace(" ", "") == other.words.replace(" ", "")
}

// These are drawn as a space, though Unicode doesn't call them one.
fn is_gap(character: Char) -> Bool {
  character is '\u{2800}' | '\u{1d159}'  // braille with no dots, and a note with no head
    or character is '\u{13441}' | '\u{13442}'  // blanks among hieroglyphs
    or character is '\u{fb37}' | '\u{fb3d}' | '\u{fb3f}' | '\u{fb42}' | '\u{fb45}'  // unassigned
}

// Some fonts draw these as a space, and others as nothing.
fn is_gap_or_nothing(character: Char) -> Bool {
  character is '\u{115f}' | '\u{1160}' | '\u{3164}' | '\u{ffa0}'  // Hangul's fillers
    or character is '\u{180e}' | '\u{16fe4}'  // a Mongolian separator, and a Khitan filler
    or character is '\u{fff9}'..='\u{fffc}'   // marks for an annotation or an object
}

// Other invisible characters are allowed, since emoji and Persian words need some.
pub fn is_legible(name: Str) -> Bool {
  not look_of(name).words.is_empty() and not name.chars.any(character => garbles_text(character))
}

fn garbles_text(character: Char) -> Bool {
  sets_direction = character is '\u{202a}'..='\u{202e}' | '\u{2066}'..='\u{2069}'
  sets_direction or (unicode.category(character) is :control and not character.is_space())
}

pub fn check_is_legible(name: Str) {
  if not is_legible(name) {
    fail calls.invalid("That has a character that can't be seen. Type it afresh.", field: "name")
  }
}
