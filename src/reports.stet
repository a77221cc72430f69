// What the package tells its caller, besides the comment.

import ./declarations { Topic }

pub type Warning =
  // The signature calls for this, and it's neither written nor inherited.
  | undocumented(Topic)
  // This was written, but the signature has no such thing, so it's left out.
  | not_in_signature(Topic)
  // The convention has no section for this, so it's left out.
  | no_section(Topic)
  // An ancestor's text wasn't used, since it mentions a parameter that this declaration lacks. An
  // example or a reference has its number in the ancestor here, and in the comment elsewhere.
  | not_inherited(topic: Topic, name: Text)
  // Inherited text has a name that wasn't renamed, and may be taken for the wrong parameter. Or it
  // was renamed, but may not have been a parameter, as in size(). This is the ancestor's name.
  | doubtful_name(topic: Topic, name: Text)
  // An example, or a code block in this text, couldn't be written exactly, so a reader will see an
  // escape in its code.
  | altered(Topic)

Warning is Shown {
  fn text(self) -> Text {
    match self {
      :undocumented(:summary) => "there is no summary"
      :undocumented(topic) => "{topic} is undocumented"
      :not_in_signature(topic) => "{topic} is left out, since it isn't in the signature"
      :no_section(topic) => "{topic} is left out, since the convention has no section for it"
      :altered(topic) => "{topic} had to be altered to be safe in the comment"
      :not_inherited(topic, name) =>
        "{topic} isn't inherited, since it mentions {name}, which is gone"
      :doubtful_name(topic, name) =>
        "the inherited text of {topic} has \"{name}\", which may now be the wrong name"
    }
  }
}

// Why no comment could be made.
pub type Problem =
  // Two parameters, or two type parameters, have this name, so text could go to the wrong one.
  | duplicate_name(Text)
  // A parameter's or a type parameter's name has whitespace or a backtick, so it would be read as
  // another name. Or a type parameter or an error has no name.
  | bad_name(Text)
  // The indent has something other than spaces and tabs, which would be outside the comment.
  | bad_indent
  // This has text that the convention says is special, and gives no way to write. Or it's an
  // example whose language isn't one word, or a reference to a blank symbol or to a URL without a
  // scheme of 2 to 32 characters, or to one that runs a script. Or its type, or an error's name,
  // has some of the convention's type_brackets that don't pair up, or would escape one.
  | unwritable(Topic)
  // None of the convention's forms can hold the content.
  | no_safe_form

Problem is Shown {
  fn text(self) -> Text {
    match self {
      :duplicate_name(name) => "a signature has {name} more than once"
      :bad_name(name) => "\"{name}\" can't be used as a name"
      :bad_indent => "the indent can only have spaces and tabs"
      :unwritable(topic) => "{topic} has text that can't be written in this convention"
      :no_safe_form => "none of the convention's comment forms can hold this text"
    }
  }
}
