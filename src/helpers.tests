// Ways of looking at an answer that several modules' tests share.

// Returns the message with which `parse` refuses its input, or else "accepted".
pub fn refusal_of<T, E: Shown>(parse: fn() -> T fails E) -> Text {
  _ = parse() catch e { return "{e}" }
  "accepted"
}

// Returns the text's lines, with one space between their words and none around them.
pub fn unpadded(text: Str) -> List<Text> { text.lines().map(line => line.words().list().join(" ")) }
