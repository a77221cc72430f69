// What the package tells its caller, besides the comment.

import ./declarations { Topic }

pub type Warning =
  // The signature calls for this, and it's neither written nor inherited.
  | undocumented(Topic)
  // This was written, but the signature has no such thing, so it's left out.
  | not_in_signature(Topic)

Warning is Shown {
  fn text(self) -> Text {
    match self {
      :undocumented(:summary) => "there is no summary"
      :undocumented(topic) => "{topic} is undocumented"
      :not_in_signature(topic) => "{topic} is left out, since it isn't in the signature"
    }
  }
}
