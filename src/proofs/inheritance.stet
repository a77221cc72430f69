part of inheritance

// Whatever this renaming makes of an ancestor's text is inherited, for the topic that corresponds.
proof fn rewritten_is_inherited(
  renaming: Renaming,
  ancestor: Signature,
  offered: Docs,
  heir: Signature,
) {
  require Renaming.new(ancestor, heir) returns _, identical(renaming, Renaming.new(ancestor, heir))
  claim every theirs: Topic, ours: Topic, text: Text {
    if corresponds(theirs, ours, ancestor, heir)
        and rewriting.rewrites(renaming, offered.prose(theirs), text, ours.syntax()) {
      is_inherited(text, ours, ancestor, offered, heir)
    }
  } by {
    rewriting.renames_by_position(
      renaming,
      text,
      offered.prose(theirs),
      ours.syntax(),
      ancestor,
      heir,
    )
  }

  // That covers each caption and each note, since each is the text of a topic.
  claim every at, each in offered.examples { offered.prose(:example(at)) == each.caption }
  claim every at, each in offered.references { offered.prose(:reference(at)) == each.note }
}

pub proof fn still_written(before: Docs, after: Docs) {
  require keeps_what_was_written(before, after)
  claim every topic: Topic {
    if outline.is_written(topic, before) {
      outline.is_written(topic, after) and after.prose(topic) == before.prose(topic)
    }
  }
}
