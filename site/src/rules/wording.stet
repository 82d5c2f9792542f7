// The wording that the diary, the forecast and the mother share.

// Joins words as in "1, 2 and 3".
pub fn listed(words: [Text]) -> Text {
  last = words.last() else return ""
  if words.size == 1 { last } else { "{words[..words.size - 1].join(", ")} and {last}" }
}
