// What a caller says about a declaration: its signature and its documentation.

import ./prose { Syntax }

pub data Declaration {
  signature: Signature = Signature {},
  docs: Docs = Docs {},

  // The declarations that this one implements or overrides, which supply what its docs lack.
  implements: List<Declaration> = [],
}

pub data Parameter {
  // An empty name is for a parameter that has none. It keeps its position, and isn't documented.
  name: Text,
  type_name: Text = "",
}

internal fn Parameter.is_named(self) -> Bool { not @name.is_empty() }

pub data Signature {
  type_parameters: List<Text> = [],
  parameters: List<Parameter> = [],

  // The type of the result, which may be "" if it isn't known, or none if nothing is returned.
  returns: Text? = none,

  // The errors that it's declared to throw.
  errors: List<Text> = [],
}

internal fn Signature.parameter_names(self) -> List<Text> { @parameters.map(each => each.name) }

// Each text here is prose: plain words, with `code` between backticks and a blank line between
// paragraphs. All but a caption or a note can have the lists, code blocks and links that README.md
// describes. A blank one counts as missing.
pub data Docs {
  summary: Text = "",
  details: Text = "",
  type_parameters: Map<Text, Text> = Map(),
  parameters: Map<Text, Text> = Map(),
  returns: Text = "",
  errors: Map<Text, Text> = Map(),
  deprecation: Text = "",
  examples: List<Example> = [],
  references: List<Reference> = [],
}

pub data Example {
  // This keeps its lines, and is never wrapped. If it's blank, then only the caption is shown.
  code: Text,

  // A word such as "rust" or "c++", for the conventions that label code.
  language: Text = "",
  caption: Text = "",
}

internal fn Example.is_missing(self) -> Bool { @code.is_blank() and @caption.is_blank() }

pub data Reference { target: Target, note: Text = "" }

// A symbol is written as the documentation tool expects, such as List#add. A URL has to be
// absolute.
pub type Target = symbol(Text) | url(Text)

// A kind of documentation, which has one section in a comment.
pub type Part =
  | summary
  | details
  | type_parameters
  | parameters
  | returns
  | errors
  | deprecation
  | examples
  | references

// One thing that can be documented.
pub type Topic =
  | summary
  | details
  | type_parameter(Text)
  | parameter(Text)
  | returns
  | error(Text)
  | deprecation
  | example(index: Size)
  | reference(index: Size)

Topic is Shown {
  fn text(self) -> Text {
    match self {
      :summary => "the summary"
      :details => "the detailed description"
      :type_parameter(name) => "type parameter {name}"
      :parameter(name) => "parameter {name}"
      :returns => "the result"
      :error(name) => "error {name}"
      :deprecation => "the deprecation"
      :example(index) => "example {index + 1}"
      :reference(index) => "reference {index + 1}"
    }
  }
}

internal fn Topic.syntax(self) -> Syntax {
  if self is :example(_) | :reference(_) { :simple } else { :full }
}

// Returns what's written about a topic, which is empty if nothing is.
internal fn Docs.prose(self, topic: Topic) -> Str {
  match topic {
    :summary => @summary
    :details => @details
    :type_parameter(name) => @type_parameters.get(name) else ""
    :parameter(name) => @parameters.get(name) else ""
    :returns => @returns
    :error(name) => @errors.get(name) else ""
    :deprecation => @deprecation
    :example(index) => if @examples.get(index) is some(example) { example.caption } else { "" }
    :reference(index) => if @references.get(index) is some(found) { found.note } else { "" }
  }
}

internal fn Docs.covers(self, topic: Topic) -> Bool { not @prose(topic).is_blank() }

internal fn Docs.write(edit self, topic: Topic, take text: Text) {
  match topic {
    :summary => @summary = text
    :details => @details = text
    :type_parameter(name) => @type_parameters[name] = text
    :parameter(name) => @parameters[name] = text
    :returns => @returns = text
    :error(name) => @errors[name] = text
    :deprecation => @deprecation = text
    :example(index) => @examples[index].caption = text
    :reference(index) => @references[index].note = text
  }
}
