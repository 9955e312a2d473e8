// What a new reason needs. The page tests it as it's typed, and the server again when it's sent.
import unicode

pub fn has_visible_letter_or_digit(text: Str) -> Bool {
  for c in text.chars {
    if (unicode.is_letter(c) or unicode.is_digit(c)) and not is_drawn_blank(c) { return true }
  }

  false
}

// Unicode counts the Hangul fillers as letters, and so too these two blank hieroglyphs.
fn is_drawn_blank(c: Char) -> Bool {
  unicode.is_default_ignorable(c) or c is '\u{13441}' | '\u{13442}'
}
