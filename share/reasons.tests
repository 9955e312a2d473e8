const fillers: List<Text> = [
  " ", "\n", "\u{0}", "\u{a0}", "\u{ad}", "\u{301}", "\u{200b}", "\u{202e}", "\u{2800}", "\u{fe0f}",
  "\u{115f}", "\u{1160}", "\u{3164}", "\u{ffa0}", "\u{13441}", "\u{13442}", "\u{e0041}",
  ".", "_", "。", "€", "✓", "👍",
]

test "no mix of blanks, marks and symbols is a reason until it has a letter or a digit" (
  choices: List<u8>,
) {
  filler = choices.map(choice => fillers[Int(choice) % fillers.size]).join("")
  expect not has_visible_letter_or_digit(filler)
  visible = each("a", "Ж", "必", "한", "ש", "क", "7", "٣")
  expect has_visible_letter_or_digit("{filler}{visible}{filler}")
}
