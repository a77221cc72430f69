// Checks documentation against a signature, and decides what the comment has and in what order.

import ./declarations { Docs, Example, Parameter, Part, Signature, Topic }
import ./reports { Problem, Warning }

pub fn check_names(signature: Signature, docs: Docs) {
  check_list(signature.type_parameters)
  check_list(signature.parameter_names().filter(name => not name.is_empty()))
  for name in error_names(signature, docs) {
    if name.is_blank() { fail Problem.bad_name(name) }
  }
}

fn check_list(names: [Text]) {
  var seen = Set<Text>()
  for name in names {
    if name.is_blank() or name.chars.any(char => char.is_space() or char == '`') {
      fail Problem.bad_name(name)
    }

    if seen.has(name) { fail Problem.duplicate_name(name) }
    seen.add(name)
  }
}

// One item in a section of the comment.
pub data Entry { topic: Topic, name: Text = "", type_name: Text = "" }

// Where a topic is documented, or none if the signature has no such thing.
pub spec fn place_of(topic: Topic, signature: Signature) -> (Part, Entry)? {
  opaque

  match topic {
    :summary => (:summary, Entry { topic })
    :details => (:details, Entry { topic })
    :type_parameter(name) => if signature.type_parameters.has(name) {
      (:type_parameters, Entry { topic, name })
    } else {
      none
    }
    :parameter(name) => {
      parameter = try signature.parameters.first_where(each => name != "" and each.name == name)
      (:parameters, Entry { topic, name, type_name: parameter.type_name })
    }
    :returns => (:returns, Entry { topic, type_name: try signature.returns })
    :error(name) => (:errors, Entry { topic, name })
    :deprecation => (:deprecation, Entry { topic })
    :example(_) => (:examples, Entry { topic })
    :reference(_) => (:references, Entry { topic })
  }
}

pub spec fn is_written(topic: Topic, docs: Docs) -> Bool {
  opaque

  match topic {
    :summary => not docs.summary.is_blank()
    :details => not docs.details.is_blank()
    :type_parameter(name) => has_text(docs.type_parameters, name)
    :parameter(name) => has_text(docs.parameters, name)
    :returns => not docs.returns.is_blank()
    :error(name) => has_text(docs.errors, name)
    :deprecation => not docs.deprecation.is_blank()
    :example(index) => docs.examples.get(index) is some(example) and has_content(example)
    :reference(index) => index < docs.references.size
  }
}

pub spec fn is_required(topic: Topic, signature: Signature) -> Bool {
  match topic {
    :summary => true
    :type_parameter(name) => signature.type_parameters.has(name)
    :parameter(name) => name != "" and signature.parameters.any(each => each.name == name)
    :returns => signature.returns is not none
    :error(name) => signature.errors.has(name)
    :details | :deprecation | :example(_) | :reference(_) => false
  }
}

// The named parameters that have text, in order. Each has its own name, type and text.
pub spec fn documented_parameters(parameters: [Parameter], docs: Docs) -> [Entry] {
  parameters
    .filter(each => each.name != "" and has_text(docs.parameters, each.name))
    .map(each => Entry { topic: :parameter(each.name), name: each.name, type_name: each.type_name })
}

// Returns a section's entries in order, leaving out those that nothing is written about. An example
// or a reference needs no prose.
pub fn entries(part: Part, signature: Signature, docs: Docs) -> List<Entry> {
  claim if part is :parameters { result == documented_parameters(signature.parameters, docs) }

  // Whatever is written has its entry.
  claim every topic: Topic {
    if is_written(topic, docs)
        and place_of(topic, signature) is some((home, entry))
        and home == part {
      result.has(entry)
    }
  }

  possible = possible_entries(part, signature, docs)
  if part is :examples | :references { return possible }
  prove if part is :parameters {
    possible == signature.parameters.filter(each => each.is_named()).map(parameter_entry)
  }

  proof same_entries(signature.parameters, docs)
  possible.filter(entry => docs.covers(entry.topic))
}

fn possible_entries(part: Part, signature: Signature, docs: Docs) -> List<Entry> {
  claim every topic: Topic {
    if (is_written(topic, docs) or is_required(topic, signature))
        and place_of(topic, signature) is some((home, entry))
        and home == part {
      result.has(entry)
    }
  }

  claim if part is :summary | :type_parameters | :parameters | :returns | :errors {
    every entry in result {
      is_required(entry.topic, signature) or docs.covers(entry.topic)
    }
  }

  match part {
    :summary => [Entry { topic: :summary }]
    :details => [Entry { topic: :details }]
    :type_parameters =>
      signature.type_parameters.map(name => Entry { topic: :type_parameter(name), name })
    :parameters => signature.parameters.filter(each => each.is_named()).map(parameter_entry)
    :returns => if signature.returns is some(type_name) {
      [Entry { topic: :returns, type_name }]
    } else {
      []
    }
    :errors => error_names(signature, docs).map(name => Entry { topic: :error(name), name })
    :deprecation => [Entry { topic: :deprecation }]
    :examples => example_entries(docs.examples)
    :references => List.filled_by(docs.references.size, index => Entry { topic: :reference(index) })
  }
}

fn parameter_entry(parameter: Parameter) -> Entry {
  Entry { topic: :parameter(parameter.name), name: parameter.name, type_name: parameter.type_name }
}

// A missing example has no entry, but the others keep their numbers.
fn example_entries(examples: [Example]) -> List<Entry> {
  claim every index: Size {
    result.has(Entry { topic: :example(index) })
      == (index < examples.size and has_content(examples[index]))
  }

  var found = List<Entry>()
  for index, example in examples {
    if not example.is_missing() { found.push(Entry { topic: :example(index) }) }
  }

  found
}

// Most languages let a function throw what it doesn't declare, so those errors follow the others.
fn error_names(signature: Signature, docs: Docs) -> List<Text> {
  claim every name: Text {
    result.has(name) == (signature.errors.has(name) or has_text(docs.errors, name))
  }

  documented = docs.errors.keys().filter(name => docs.covers(:error(name)))
  Set.of(signature.errors + documented).keys()
}

pub spec fn warns_of_missing(warnings: [Warning], signature: Signature, docs: Docs) -> Bool {
  every topic: Topic {
    if is_required(topic, signature) and not is_written(topic, docs) {
      warnings.has(:undocumented(topic))
    }
  }
}

// Warns of each part of the signature that has no documentation, and of nothing else.
pub fn missing(signature: Signature, docs: Docs) -> List<Warning> {
  claim every topic: Topic {
    result.has(:undocumented(topic))
      == (is_required(topic, signature) and not is_written(topic, docs))
  }

  required = possible_entries(:summary, signature, docs)
    + possible_entries(:type_parameters, signature, docs)
    + possible_entries(:parameters, signature, docs)
    + possible_entries(:returns, signature, docs)
    + possible_entries(:errors, signature, docs)

  undocumented(required, docs)
}

fn undocumented(required: [Entry], docs: Docs) -> List<Warning> {
  claim every topic: Topic {
    result.has(:undocumented(topic))
      == (required.any(entry => entry.topic == topic) and not docs.covers(topic))
  }

  required
    .filter(entry => not docs.covers(entry.topic))
    .map(entry => Warning.undocumented(entry.topic))
}

// Warns of documentation for something that the signature doesn't have.
pub fn unmatched(signature: Signature, docs: Docs) -> List<Warning> {
  claim every topic: Topic {
    result.has(:not_in_signature(topic))
      == (is_written(topic, docs) and place_of(topic, signature) is none)
  }

  type_parameters = Set.of(signature.type_parameters)
  parameters = Set.of(signature.parameter_names())

  var topics = List<Topic>()
  for name, _ in docs.type_parameters {
    invariant every done, _ in docs.type_parameters {
      _rest.has(done) or signature.type_parameters.has(done) or topics.has(:type_parameter(done))
    }

    invariant every topic in topics { place_of(topic, signature) is none }

    if not type_parameters.has(name) { topics.push(:type_parameter(name)) }
  }

  for name, _ in docs.parameters {
    invariant every done, _ in docs.type_parameters {
      signature.type_parameters.has(done) or topics.has(:type_parameter(done))
    }

    invariant every done, _ in docs.parameters {
      _rest.has(done) or (done != "" and parameters.has(done)) or topics.has(:parameter(done))
    }

    invariant every topic in topics { place_of(topic, signature) is none }

    if name.is_empty() or not parameters.has(name) { topics.push(:parameter(name)) }
  }

  if signature.returns is none { topics.push(:returns) }
  prove every topic in topics {
    place_of(topic, signature) is none and is_written(topic, docs) == docs.covers(topic)
  }

  prove every topic: Topic {
    if is_written(topic, docs) and place_of(topic, signature) is none { topics.has(topic) }
  } by {
    cases topic
  }

  topics.filter(topic => docs.covers(topic)).map(topic => Warning.not_in_signature(topic))
}

pub spec fn has_content(example: Example) -> Bool {
  not example.code.is_blank() or not example.caption.is_blank()
}

spec fn has_text(texts: Map<Text, Text>, name: Str) -> Bool {
  texts.get(name) is some(text) and not text.is_blank()
}

proof fn same_entries(parameters: [Parameter], docs: Docs) {
  claim parameters
      .filter(each => each.is_named())
      .map(parameter_entry)
      .filter(entry => docs.covers(entry.topic))
    == documented_parameters(parameters, docs)

  if parameters.size > 0 { same_entries(parameters[..parameters.size - 1], docs) }
}
