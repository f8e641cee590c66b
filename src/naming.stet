// What a reader can see of the name of a member or a kind of work. These tests aren't in a `where`,
// since a name that's already saved has to load even if it fails them.
import calls
import unicode

// Two names have the same look if they differ only in capitals, spacing or invisible characters.
pub fn look_of(name: Str) -> Text {
  var visible = ""
  for character in name.chars {
    if not unicode.is_default_ignorable(character) { visible.push_char(character) }
  }

  unicode.name_key(unicode.words(visible).join(" "))
}

// Other invisible characters are allowed, since emoji and Persian words need some.
pub fn is_legible(name: Str) -> Bool {
  not look_of(name).is_empty() and not name.chars.any(character => garbles_text(character))
}

fn garbles_text(character: Char) -> Bool {
  sets_direction = character is '\u{202a}'..='\u{202e}' | '\u{2066}'..='\u{2069}'
  sets_direction or (unicode.category(character) is :control and not character.is_space())
}

pub fn check_is_legible(name: Str) {
  if not is_legible(name) {
    fail calls.invalid("That has a character that can't be seen. Type it afresh.", field: "name")
  }
}
