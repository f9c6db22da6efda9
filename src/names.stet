// Tells when two names would be taken for the same.
import unicode

// Names have the same key if they differ only in case, in the spaces between their words, or in
// characters that aren't drawn. Any two that share a `unicode.name_key` share this too, so what
// passes a check by this key also passes the store's.
pub fn key(name: Str) -> Text {
  var plain = ""
  for letter in unicode.name_key(name).chars {
    if letter.is_space() {
      plain.push(' ')
    } else if not unicode.is_default_ignorable(letter) {
      plain.push_char(letter)
    }
  }

  plain.words().list().join(" ")
}
