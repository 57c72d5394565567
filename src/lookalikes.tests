// What a reader sees, and some ways to type it.
table Glyph    | spellings: [Str] {
  a            | ["a", "A"]
  a_macron     | ["\u{101}", "\u{100}", "a\u{304}", "A\u{304}", "a\u{200d}\u{304}"]
  e_two_marks  | ["\u{1ec7}", "\u{1eb8}\u{302}", "\u{ea}\u{323}", "e\u{302}\u{34f}\u{323}"]
  sigma        | ["\u{3a3}", "\u{3c3}", "\u{3c2}"]
  cyrillic_a   | ["\u{430}", "\u{410}"]
  full_width_a | ["\u{ff41}", "\u{ff21}"]
  space        | [" ", "  ", "\u{a0}", "\u{2000}", "\u{3000}", " \u{200b} "]
  nothing      | ["", "\u{200b}", "\u{ad}", "\u{feff}", "\u{fe0f}", "\u{3164}", "\u{e0041}"]
}

data Typed { glyph: Glyph, spelling: u8 }

fn key_of(name: [Typed]) -> Text {
  var text = ""
  for each in name {
    text.add(each.glyph.spellings[Int(each.spelling) % each.glyph.spellings.size])
  }

  lookalike_key(text)
}

fn words_seen(name: [Typed]) -> List<List<Glyph>> {
  var words: List<List<Glyph>> = [[]]
  for each in name {
    match each.glyph {
      :nothing => {}
      :space => words.push([])
      else => words[words.size - 1].push(each.glyph)
    }
  }

  words.filter(word => not word.is_empty())
}

test "a name has the same key however it's typed" (glyphs: List<(Glyph, u8, u8)>) {
  expect key_of(glyphs.map(((glyph, spelling, _)) => Typed { glyph, spelling }))
    == key_of(glyphs.map(((glyph, _, spelling)) => Typed { glyph, spelling }))
}

test "an edit changes the key exactly when it changes the words that a reader sees" (
  start: List<Typed>,
  from: Typed,
  to: Typed,
  end: List<Typed>,
) {
  one = start + [from] + end
  other = start + [to] + end
  expect (key_of(one) == key_of(other)) == (words_seen(one) == words_seen(other))
}

test "a name in ASCII has the key that it would have with an invisible character" {
  name = "A{Char(u8(each(0..128)))}z"
  expect lookalike_key(name) == lookalike_key("{name}\u{200b}")
}

expect lookalike_key("Strauß") == lookalike_key("STRAUSS")
expect lookalike_key("Tane") != lookalike_key("Tāne")
expect lookalike_key("O'Neil") != lookalike_key("O\u{2019}Neil")
