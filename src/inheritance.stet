// Fills the gaps in a declaration's documentation from the declarations that it implements.

import ./declarations { Declaration, Docs, Example, Reference, Signature, Topic }
import ./outline
import ./renamings { Renaming }
import ./reports { Warning }
import ./rewriting { Renamed }

part proofs/inheritance

pub data Completed { docs: Docs, warnings: List<Warning> = [] }

// Whatever was written is still there, word for word.
pub spec fn keeps_what_was_written(before: Docs, after: Docs) -> Bool {
  (before.summary.is_blank() or after.summary == before.summary)
    and (before.details.is_blank() or after.details == before.details)
    and (before.returns.is_blank() or after.returns == before.returns)
    and after.deprecation == before.deprecation
    and keeps_entries(before.type_parameters, after.type_parameters)
    and keeps_entries(before.parameters, after.parameters)
    and keeps_entries(before.errors, after.errors)
    and (not before.examples.any(outline.has_content) or after.examples == before.examples)
    and (before.references.is_empty() or after.references == before.references)
}

spec fn keeps_entries(before: Map<Text, Text>, after: Map<Text, Text>) -> Bool {
  every name, text in before { text.is_blank() or after.get(name) == text }
}

// The text is what the ancestor says of the same thing, with its mentions renamed.
spec fn is_inherited(
  text: Str,
  ours: Topic,
  ancestor: Signature,
  offered: Docs,
  heir: Signature,
) -> Bool {
  opaque

  any theirs: Topic {
    corresponds(theirs, ours, ancestor, heir)
      and rewriting.is_renamed(text, offered.prose(theirs), ours.syntax(), ancestor, heir)
  }
}

spec fn corresponds(theirs: Topic, ours: Topic, ancestor: Signature, heir: Signature) -> Bool {
  match ours {
    :parameter(name) => any position in 0..min(ancestor.parameters.size, heir.parameters.size) {
      heir.parameters[position].name == name
        and theirs == :parameter(ancestor.parameters[position].name)
    }
    :type_parameter(name) => any position in 0..min(
      ancestor.type_parameters.size, heir.type_parameters.size,
    ) {
      heir.type_parameters[position] == name
        and theirs == :type_parameter(ancestor.type_parameters[position])
    }
    :example(_) => theirs is :example(_)
    :reference(_) => theirs is :reference(_)
    :summary | :details | :returns | :error(_) => theirs == ours
    :deprecation => false
  }
}

// Blank examples give way to an ancestor's, which may be fewer, so a blank caption can go.
spec fn is_empty_caption(topic: Topic, docs: Docs) -> Bool {
  topic is :example(_) and docs.prose(topic) == ""
}

pub spec fn is_own_or_inherited(docs: Docs, heir: Declaration, sources: [Ancestor]) -> Bool {
  opaque

  every topic: Topic {
    docs.prose(topic) == heir.docs.prose(topic)
      or is_empty_caption(topic, docs)
      or any source in sources {
        is_inherited(docs.prose(topic), topic, source.signature, source.docs, heir.signature)
      }
  }
}

pub fn complete(heir: Declaration) -> Completed {
  claim keeps_what_was_written(heir.docs, result.docs)
  claim is_own_or_inherited(result.docs, heir, ancestors(heir))

  var completed = Completed { docs: heir.docs }
  for ancestor in ancestors(heir) {
    completed.inherit(ancestor.signature, ancestor.docs, heir.signature)
  }

  completed
}

pub data Ancestor { signature: read Signature, docs: read Docs, implements: [Declaration] }

// Lists the nearest first, and those that are equally near in the order that they're given.
pub fn ancestors(heir: Declaration) -> List<Ancestor> {
  var found = List<Ancestor>(), next = 0, parents = heir.implements[..]
  loop {
    for parent in parents {
      found.push(Ancestor {
        signature: parent.signature,
        docs: parent.docs,
        implements: parent.implements,
      })
    }

    if next == found.size { return found }
    parents = found[next].implements
    next += 1
  }
}

fn Completed.inherit(edit self, ancestor: Signature, offered: Docs, heir: Signature) {
  claim keeps_what_was_written(old @docs, @docs)
  claim every topic: Topic {
    @docs.prose(topic) == (old @docs).prose(topic)
      or is_empty_caption(topic, @docs)
      or is_inherited(@docs.prose(topic), topic, ancestor, offered, heir)
  }

  // Many ancestors only pass on another's text, and matching their names would be wasted.
  if offered == Docs {} { return }

  renaming = Renaming(ancestor, heir)
  proof rewritten_is_inherited(renaming, ancestor, offered, heir)
  for (theirs, ours) in matching_topics(ancestor, heir) {
    invariant keeps_what_was_written(old @docs, @docs)
    invariant every topic: Topic {
      @docs.prose(topic) == (old @docs).prose(topic)
        or is_inherited(@docs.prose(topic), topic, ancestor, offered, heir)
    }

    if @docs.covers(ours) or not offered.covers(theirs) { continue }
    renamed = rewriting.apply(renaming, offered.prose(theirs), ours.syntax())
    prove if renamed.dropped.is_empty() {
      is_inherited(renamed.text, ours, ancestor, offered, heir)
    }

    if accept(renamed, ours, ours, edit @warnings) { @docs.write(ours, renamed.text) }
  }

  if @docs.examples.all(example => example.is_missing()) {
    @docs.examples = inherit_examples(offered.examples, renaming, edit @warnings)
  }

  if @docs.references.is_empty() {
    @docs.references = inherit_references(offered.references, renaming, edit @warnings)
  }
}

// The code isn't renamed, since its names are its own variables more often than not.
fn inherit_examples(
  offered: [Example],
  renaming: Renaming,
  edit warnings: List<Warning>,
) -> List<Example> {
  claim every example in result {
    any original in offered {
      rewriting.rewrites(renaming, original.caption, example.caption, :simple)
        and example.code == original.code
    }
  }

  var inherited = List<Example>()
  for index, example in offered {
    if example.is_missing() { continue }
    var caption = rewriting.apply(renaming, example.caption, :simple)
    caption.doubtful.extend(renaming.old_names_in_code(example.code))
    if accept(caption, :example(inherited.size), :example(index), edit warnings) {
      inherited.push(Example { ..example, caption: caption.text })
    }
  }

  inherited
}

fn inherit_references(
  offered: [Reference],
  renaming: Renaming,
  edit warnings: List<Warning>,
) -> List<Reference> {
  claim every reference in result {
    any original in offered {
      rewriting.rewrites(renaming, original.note, reference.note, :simple)
        and reference.target == original.target
    }
  }

  var inherited = List<Reference>()
  for index, reference in offered {
    note = rewriting.apply(renaming, reference.note, :simple)
    if accept(note, :reference(inherited.size), :reference(index), edit warnings) {
      inherited.push(Reference { ..reference, note: note.text })
    }
  }

  inherited
}

// Decides whether renamed text is fit to inherit, and warns of whatever is wrong with it. An item
// of a list has one number if it's kept and another if it's lost, since a lost one leaves no gap.
fn accept(renamed: Renamed, if_kept: Topic, if_lost: Topic, edit warnings: List<Warning>) -> Bool {
  for name in renamed.dropped { warnings.push(:not_inherited(if_lost, name)) }
  if not renamed.dropped.is_empty() { return false }
  for name in renamed.doubtful { warnings.push(:doubtful_name(if_kept, name)) }
  true
}

// Pairs each of the ancestor's topics that can be inherited with the heir's. A deprecation isn't
// one, and nor is an error that the heir doesn't declare, since neither need be true of the heir.
fn matching_topics(ancestor: Signature, heir: Signature) -> List<(Topic, Topic)> {
  claim every pair in result { pair.1 is not :deprecation | :example(_) | :reference(_) }

  // A parameter or a type parameter is only ever given the text of the one at its own position.
  claim every pair in result { corresponds(pair.0, pair.1, ancestor, heir) }

  var pairs: List<(Topic, Topic)> = [(:summary, :summary), (:details, :details)]
  for position, ours in heir.type_parameters {
    if ancestor.type_parameters.get(position) is some(theirs) {
      pairs.push((:type_parameter(theirs), :type_parameter(ours)))
    }
  }

  for position, ours in heir.parameters {
    if ancestor.parameters.get(position) is some(theirs) and theirs.is_named() and ours.is_named() {
      pairs.push((:parameter(theirs.name), :parameter(ours.name)))
    }
  }

  if ancestor.returns is not none and heir.returns is not none { pairs.push((:returns, :returns)) }
  for name in heir.errors { pairs.push((:error(name), :error(name))) }
  pairs
}
