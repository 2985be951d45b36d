// Joins the parts of a sentence, as in "price, volume and mix".
pub fn listed(parts: [Text]) -> Text {
  if parts.size <= 1 { return parts.join("") }
  "{parts[..parts.size - 1].join(", ")} and {parts[parts.size - 1]}"
}
