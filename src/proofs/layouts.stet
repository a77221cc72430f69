part of layouts

pub proof fn shows_whole(comment: Str, blocks: [Block], candidates: [Form], indent: Str) {
  require blocks.is_empty() or any form in candidates { is_made_of(comment, blocks, form, indent) }
  claim shows(comment, blocks, candidates, indent)

  prove every form in candidates {
    if is_made_of(comment, blocks, form, indent) { shows(comment, blocks, candidates, indent) }
  } by {
    prove every groups: List<List<Text>> {
      if is_wrapping(groups, blocks)
          and form.encloses(comment, groups.flat_map(group => group), indent) {
        shows(comment, blocks, candidates, indent)
      }
    } by {
      forms.has_its_lines(form, comment, groups.flat_map(group => group), indent)
    }
  }
}

pub proof fn shows_some_lines(
  comment: Str,
  lines: [Text],
  run: [Text],
  candidates: [Form],
  indent: Str,
) {
  require shows_lines(comment, lines, candidates, indent), has_run(lines, run)
  claim shows_lines(comment, run, candidates, indent)

  prove every form in candidates {
    if has_run(comment.bytes, lines.flat_map(line => form.framed(line, indent))) {
      has_run(comment.bytes, run.flat_map(line => form.framed(line, indent)))
    }
  } by {
    runs.flat_mapped(lines, run, line => form.framed(line, indent))
    runs.nested(
      comment.bytes,
      lines.flat_map(line => form.framed(line, indent)),
      run.flat_map(line => form.framed(line, indent)),
    )
  }
}

pub proof fn shows_run(
  comment: Str,
  blocks: [Block],
  run: [Block],
  candidates: [Form],
  indent: Str,
) {
  require shows(comment, blocks, candidates, indent), has_run(blocks, run)
  claim shows(comment, run, candidates, indent)

  prove every groups: List<List<Text>> {
    if is_wrapping(groups, blocks)
        and shows_lines(comment, groups.flat_map(group => group), candidates, indent) {
      shows(comment, run, candidates, indent)
    }
  } by {
    prove every at in 0..=blocks.size - run.size {
      if identical(blocks[at..at + run.size], run) { shows(comment, run, candidates, indent) }
    } by {
      own = groups[at..at + run.size]

      runs.flat_mapped(groups, own, group => group)
      shows_some_lines(
        comment,
        groups.flat_map(group => group),
        own.flat_map(group => group),
        candidates,
        indent,
      )
    }
  }
}

pub proof fn lines_stay_whole(comment: Str, lines: [Text], candidates: [Form], indent: Str) {
  require shows(comment, lines.map(line => Block.line(line)), candidates, indent)
  claim shows_lines(comment, lines, candidates, indent)
}
