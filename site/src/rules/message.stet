// What's said about a problem. A sheet is checked without knowing which units are being shown, so
// a message is worded for both.
import ./units { Units }

pub type Message { metric: Text, imperial: Text }

// For words that have no size in them.
pub fn Message.new(words: Str) -> Message { Message { metric: words, imperial: words } }

pub fn Message.in_units(words: fn(Units) -> Text) -> Message {
  Message { metric: words(:metric), imperial: words(:imperial) }
}

pub fn Message.words(self, units: Units) -> Str {
  if units is :metric { @metric } else { @imperial }
}
