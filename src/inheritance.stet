// Fills the gaps in a declaration's documentation from the declarations that it implements.

import ./declarations { Declaration, Docs, Example, Reference, Signature, Topic }
import ./mentions { Renamed, Renaming }
import ./reports { Warning }

pub data Completed { docs: Docs, warnings: List<Warning> = [] }

// Whatever was written is still there, word for word.
spec fn keeps_what_was_written(before: Docs, after: Docs) -> Bool {
  (before.summary.is_blank() or after.summary == before.summary)
    and (before.details.is_blank() or after.details == before.details)
    and (before.returns.is_blank() or after.returns == before.returns)
    and after.deprecation == before.deprecation
    and keeps_entries(before.type_parameters, after.type_parameters)
    and keeps_entries(before.parameters, after.parameters)
    and keeps_entries(before.errors, after.errors)
    and (before.examples.is_empty() or after.examples == before.examples)
    and (before.references.is_empty() or after.references == before.references)
}

spec fn keeps_entries(before: Map<Text, Text>, after: Map<Text, Text>) -> Bool {
  every name, text in before { text.is_blank() or after.get(name) == text }
}

pub fn complete(heir: Declaration) -> Completed {
  claim keeps_what_was_written(heir.docs, result.docs)

  var completed = Completed { docs: heir.docs }
  for ancestor in ancestors(heir) {
    completed.inherit(ancestor.signature, ancestor.docs, heir.signature)
  }

  completed
}

pub data Ancestor { signature: read Signature, docs: read Docs, implements: [Declaration] }

// Lists the nearest first, and those that are equally near in the order that they're given.
pub fn ancestors(heir: Declaration) -> List<Ancestor> {
  var found = List<Ancestor>(), next = 0, parents = heir.implements[..]
  loop {
    for parent in parents {
      found.push(Ancestor {
        signature: parent.signature,
        docs: parent.docs,
        implements: parent.implements,
      })
    }

    if next == found.size { return found }
    parents = found[next].implements
    next += 1
  }
}

fn Completed.inherit(edit self, ancestor: Signature, offered: Docs, heir: Signature) {
  claim keeps_what_was_written(old @docs, @docs)

  renaming = Renaming(ancestor, heir)
  for (theirs, ours) in matching_topics(ancestor, heir) {
    invariant keeps_what_was_written(old @docs, @docs)

    if @docs.covers(ours) or not offered.covers(theirs) { continue }
    renamed = renaming.apply(offered.prose(theirs))
    if accept(renamed, ours, edit @warnings) { @docs.write(ours, renamed.text) }
  }

  if @docs.examples.is_empty() {
    @docs.examples = inherit_examples(offered.examples, renaming, edit @warnings)
  }

  if @docs.references.is_empty() {
    @docs.references = inherit_references(offered.references, renaming, edit @warnings)
  }
}

// The code isn't renamed, since its names are its own variables more often than not.
fn inherit_examples(
  offered: [Example],
  renaming: Renaming,
  edit warnings: List<Warning>,
) -> List<Example> {
  var inherited = List<Example>()
  for example in offered {
    var caption = renaming.apply(example.caption)
    caption.doubtful.add_all(renaming.old_names_in(example.code))
    if accept(caption, :example(inherited.size), edit warnings) {
      inherited.push(Example { ..example, caption: caption.text })
    }
  }

  inherited
}

fn inherit_references(
  offered: [Reference],
  renaming: Renaming,
  edit warnings: List<Warning>,
) -> List<Reference> {
  var inherited = List<Reference>()
  for reference in offered {
    note = renaming.apply(reference.note)
    if accept(note, :reference(inherited.size), edit warnings) {
      inherited.push(Reference { ..reference, note: note.text })
    }
  }

  inherited
}

// Decides whether renamed text is fit to inherit, and warns of whatever is wrong with it.
fn accept(renamed: Renamed, topic: Topic, edit warnings: List<Warning>) -> Bool {
  for name in renamed.dropped { warnings.push(:not_inherited(topic, name)) }
  if not renamed.dropped.is_empty() { return false }
  for name in renamed.doubtful { warnings.push(:doubtful_name(topic, name)) }
  true
}

// Pairs each of the ancestor's topics that can be inherited with the heir's. A deprecation isn't
// one, and nor is an error that the heir doesn't declare, since neither need be true of the heir.
fn matching_topics(ancestor: Signature, heir: Signature) -> List<(Topic, Topic)> {
  claim every pair in result { pair.1 is not :deprecation | :example(_) | :reference(_) }

  // A parameter is only ever given the text of the one at its own position.
  claim every pair in result {
    if pair.1 is :parameter(name) {
      any position in 0..min(ancestor.parameters.size, heir.parameters.size) {
        heir.parameters[position].name == name
          and pair.0 == :parameter(ancestor.parameters[position].name)
      }
    }
  }

  var pairs: List<(Topic, Topic)> = [(:summary, :summary), (:details, :details)]
  for position, ours in heir.type_parameters {
    if ancestor.type_parameters.get(position) is some(theirs) {
      pairs.push((:type_parameter(theirs), :type_parameter(ours)))
    }
  }

  for position, ours in heir.parameters {
    if ancestor.parameters.get(position) is some(theirs) and theirs.is_named() and ours.is_named() {
      pairs.push((:parameter(theirs.name), :parameter(ours.name)))
    }
  }

  if ancestor.returns is not none and heir.returns is not none { pairs.push((:returns, :returns)) }
  for name in heir.errors { pairs.push((:error(name), :error(name))) }
  pairs
}
