part of sections

proof fn runs_remain(before: [Block], after: [Block]) {
  require before.is_prefix_of(after)
  claim every run: List<Block> {
    if has_run(before, run) { has_run(after, run) }
  }
}

proof fn runs_inside(some_blocks: [Block], all: [Block]) {
  require has_run(all, some_blocks)
  claim every run: List<Block> {
    if has_run(some_blocks, run) { has_run(all, run) }
  } by {
    runs.nested(all, some_blocks, run)
  }
}

// What's true of the blocks is true of a comment that shows them.
pub proof fn shows_body(
  comment: Str,
  blocks: [Block],
  signature: Signature,
  own: Docs,
  docs: Docs,
  convention: Convention,
  indent: Str,
) {
  require layouts.shows(comment, blocks, convention.forms, indent)
  require inheritance.keeps_what_was_written(own, docs)
  require has_every_item(blocks, signature, docs, convention)
  require has_run(blocks, parameter_items(signature, docs, convention))
  claim layouts.shows(
    comment,
    parameter_items(signature, docs, convention),
    convention.forms,
    indent,
  )
  claim shows_all(comment, signature, docs, convention, indent)
  claim shows_all(comment, signature, own, convention, indent)
  claim if convention.sections.has(:examples) {
    shows_examples(comment, docs.examples, convention, indent)
  }

  claim shows_code_blocks(comment, signature, docs, convention, indent)

  layouts.shows_run(
    comment,
    blocks,
    parameter_items(signature, docs, convention),
    convention.forms,
    indent,
  )

  // Each item is a run of the blocks, so it's shown too.
  prove every topic: Topic {
    if outline.is_written(topic, docs) and has_section(topic, signature, convention) {
      shows_item(comment, topic, signature, docs, convention, indent)
    }
  } by {
    if item_about(topic, signature, docs, convention) is some(item) {
      // A comment that shows some blocks shows any run of them.
      layouts.shows_run(comment, blocks, item, convention.forms, indent)
    }
  }

  // Inheriting didn't change the declaration's own text, so it didn't change those items.
  prove every topic: Topic {
    if outline.is_written(topic, own) and has_section(topic, signature, convention) {
      shows_item(comment, topic, signature, own, convention, indent)
    }
  } by {
    // The same text makes the same item, whatever else was inherited.
    shows_own_item(comment, topic, signature, own, docs, convention, indent)
  }

  prove every index, example in docs.examples {
    if convention.sections.has(:examples) and not example.code.is_blank() {
      shows_code(comment, characters.split_lines(example.code), convention, indent)
    }
  } by {
    shows_example(comment, index, signature, docs, convention, indent)
  }

  prove every topic: Topic {
    if outline.is_written(topic, docs)
        and has_section(topic, signature, convention)
        and topic is not :example(_) | :reference(_) {
      shows_code_in(comment, docs.prose(topic), convention, indent)
    }
  } by {
    shows_code_of(comment, topic, signature, docs, convention, indent)
  }
}

// An item depends only on what's written about its own topic.
proof fn shows_own_item(
  comment: Str,
  topic: Topic,
  signature: Signature,
  own: Docs,
  docs: Docs,
  convention: Convention,
  indent: Str,
) {
  require inheritance.keeps_what_was_written(own, docs), outline.is_written(topic, own)
  require shows_item(comment, topic, signature, docs, convention, indent)
  claim shows_item(comment, topic, signature, own, convention, indent)

  inheritance.still_written(own, docs)
}

proof fn shows_example(
  comment: Str,
  index: Size,
  signature: Signature,
  docs: Docs,
  convention: Convention,
  indent: Str,
) {
  require index < docs.examples.size, not docs.examples[index].code.is_blank()
  require shows_item(comment, :example(index), signature, docs, convention, indent)
  claim shows_code(comment, characters.split_lines(docs.examples[index].code), convention, indent)

  example = docs.examples[index]
  code = characters.split_lines(example.code)
  section = convention.sections.get(:examples) else return
  writer = ItemWriter { convention, section, signature }
  draft = writer.draft(Entry { topic: :example(index) }, example.caption) else return
  written = examples.write(example, convention.examples.blocks) else return
  item = writer.example(draft, written.lines) else return
  prove layouts.shows(comment, item, convention.forms, indent)
  block = convention.examples.blocks.first_where(each => examples.holds(written.lines, code, each))
    else return
  prove every lines: List<Text> {
    if examples.is_indented(lines, written.lines, section.indent)
        and has_run(item, lines.map(line => Block.line(line))) {
      shows_code(comment, code, convention, indent)
    }
  } by {
    layouts.shows_run(comment, item, lines.map(line => Block.line(line)), convention.forms, indent)
    layouts.lines_stay_whole(comment, lines, convention.forms, indent)
    own = lines[block.open.size..block.open.size + code.size]
    runs.found_at(lines, own, block.open.size)
    layouts.shows_some_lines(comment, lines, own, convention.forms, indent)
    prove is_code(own, code, block, section.indent)
  }
}

proof fn shows_code_of(
  comment: Str,
  topic: Topic,
  signature: Signature,
  docs: Docs,
  convention: Convention,
  indent: Str,
) {
  require topic is not :example(_) | :reference(_)
  require shows_item(comment, topic, signature, docs, convention, indent)
  claim shows_code_in(comment, docs.prose(topic), convention, indent)

  item = item_about(topic, signature, docs, convention) else return
  prove every element in texts.elements_of(docs.prose(topic), :full, convention) {
    if element is :code(example) and not example.code.is_blank() {
      shows_code_block(comment, characters.split_lines(example.code), convention, indent)
    }
  } by {
    if element is :code(example) { shows_block(comment, item, example, convention, indent) }
  }
}

proof fn shows_block(
  comment: Str,
  item: [Block],
  example: Example,
  convention: Convention,
  indent: Str,
) {
  require layouts.shows(comment, item, convention.forms, indent)
  require texts.has_code(item, example, convention), not example.code.is_blank()
  claim shows_code_block(comment, characters.split_lines(example.code), convention, indent)

  code = characters.split_lines(example.code)
  written = examples.write(example, convention.blocks.code) else return
  block = convention.blocks.code.first_where(each => examples.holds(written.lines, code, each))
    else return
  prove every lines: List<Text>, margin: Text {
    if examples.is_indented(lines, written.lines, margin)
        and has_run(item, lines.map(line => Block.line(line))) {
      shows_code_block(comment, code, convention, indent)
    }
  } by {
    layouts.shows_run(comment, item, lines.map(line => Block.line(line)), convention.forms, indent)
    layouts.lines_stay_whole(comment, lines, convention.forms, indent)
    own = lines[block.open.size..block.open.size + code.size]
    runs.found_at(lines, own, block.open.size)
    layouts.shows_some_lines(comment, lines, own, convention.forms, indent)
    prove is_code(own, code, block, margin)
  }
}
