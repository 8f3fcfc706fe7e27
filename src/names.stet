// How deals' names and counterparties are compared. They're stored and shown as they were typed.
import unicode

// Two names match if they have the same key. It ignores case, invisible characters, the shape of an
// apostrophe, outer white space, and how much of it there is between words.
pub fn key(name: Str) -> Text {
  var plain = "", is_after_space = false
  for char in name.chars {
    if unicode.is_default_ignorable(char) { continue }
    if not char.is_space() {
      plain.push_char(if char is '‘' | '’' { '\'' } else { char })
    } else if not is_after_space {
      plain.push(' ')
    }

    is_after_space = char.is_space()
  }

  unicode.name_key(plain)
}
