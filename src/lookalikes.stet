// Which names or references a reader would take for the same one.

import unicode

// Two names look alike if they have the same key. It ignores case, how an accent was typed,
// invisible characters, and the kind and number of spaces between words.
pub fn lookalike_key(name: Str) -> Text {
  // Most references are like this, and a large fund loads millions of them.
  if name.bytes.all(byte => byte is '!'..='~') { return name.lower_ascii() }

  // These go first, since one can hide among spaces, or between a letter and its accent.
  var visible = ""
  for c in name.chars {
    if not unicode.is_default_ignorable(c) { visible.push_char(c) }
  }

  unicode.name_key(unicode.words(visible).join(" "))
}
