// Gives "a", "a and b" or "a, b and c".
pub fn join_with_and(words: [Text]) -> Text {
  require not words.is_empty()

  (others, last) = (words[..words.size - 1].join(", "), words[words.size - 1])
  if words.size == 1 { last } else { "{others} and {last}" }
}
