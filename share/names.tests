// Each row is one letter, with all the ways to write it.
table Letter  | forms: List<Text> {
  i           | ["i", "I", "ı", "İ", "I\u{307}", "i\u{307}"]
  i_acute     | ["í", "Í", "i\u{301}", "ı\u{301}", "İ\u{301}"]
  i_dot_below | ["ị", "Ị", "ı\u{323}", "İ\u{323}"]
  s           | ["s", "S"]
  s_cedilla   | ["ş", "Ş", "S\u{327}"]
  z           | ["z", "Z"]
  z_dot       | ["ż", "Ż", "z\u{307}"]
  alpha       | ["α", "Α"]
  alpha_tonos | ["ά", "Ά"]
}

type Word = List<(Letter, u8)> where it.size <= 4

fn written(word: Word) -> Text {
  word.map(((letter, form)) => letter.forms[Int(form) % letter.forms.size]).join("")
}

fn plain(word: Word) -> Text { word.map(((letter, _)) => letter.forms[0]).join("") }

test "two names are the same just if their letters are" (before: Word, after: Word) {
  for letter in Letter.all {
    key = key_of(plain(before) + letter.forms[0] + plain(after))
    for other in Letter.all {
      for form in other.forms {
        expect (key_of(written(before) + form + written(after)) == key) == (other == letter)
      }
    }
  }
}

test "every character is the same name as its capital and its small letter" {
  for code in 0..0x20000 {
    character = Char.of(code) else continue
    text = "{character}"
    expect key_of(unicode.upper(text)) == key_of(text)
      and key_of(unicode.lower(text)) == key_of(text)
  }
}

// A filter's link has a key, or else a spelling, and the page doesn't know which.
test "a key is its own key" (name: Text, word: Word) {
  key = key_of(name + written(word))
  expect key_of(key) == key
}
