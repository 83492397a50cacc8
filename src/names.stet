import unicode

// The name of a material, a blend or a substance. Names with the same key mean the same thing.
pub type Name { pub readonly text: Text, pub readonly key: Text }

pub Name is Equal

pub fn Name.new(typed: Str) -> Name {
  text = unicode.words(typed).join(" ")
  Name { text, key: unicode.name_key(text) }
}

test "case and spacing don't make a different name" {
  expect Name(" Clove \u{a0} BUD").key == Name("clove bud").key
  expect Name("Néroli").key == Name("NE\u{301}ROLI").key
  expect Name(" Clove  Bud").text == "Clove Bud"
}
