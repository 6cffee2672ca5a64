// A helper for the tests of each input file.
import ./quantities { Invalid }

// Returns the reason that the text is refused for, or "accepted".
pub fn refusal<T: Owned>(parse: fn(Str) -> T fails Invalid, text: Str) -> Text {
  _ = parse(text) catch e { return e.message }
  "accepted"
}
