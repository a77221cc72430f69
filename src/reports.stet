// What the package tells its caller, besides the comment.

import ./declarations { Topic }

pub type Warning =
  // The signature calls for this, and it's neither written nor inherited.
  | undocumented(Topic)
  // This was written, but the signature has no such thing, so it's left out.
  | not_in_signature(Topic)
  // An ancestor's text wasn't used, since it mentions a parameter that this declaration lacks.
  | not_inherited(topic: Topic, name: Text)
  // Inherited text has a name that wasn't renamed, and may be taken for the wrong parameter.
  | doubtful_name(topic: Topic, name: Text)

Warning is Shown {
  fn text(self) -> Text {
    match self {
      :undocumented(:summary) => "there is no summary"
      :undocumented(topic) => "{topic} is undocumented"
      :not_in_signature(topic) => "{topic} is left out, since it isn't in the signature"
      :not_inherited(topic, name) =>
        "{topic} isn't inherited, since it mentions {name}, which is gone"
      :doubtful_name(topic, name) =>
        "the inherited text of {topic} has \"{name}\", which may now be the wrong name"
    }
  }
}
