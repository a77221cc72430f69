// Reads prose. It has just two kinds of markup: a blank line ends a paragraph, and code goes
// between backticks.

import ./characters

pub type Span = plain(Str) | code(fence: Str, source: Str)

// Returns each paragraph as one line.
pub fn paragraphs(prose: Str) -> List<Text> {
  var found = List<Text>(), paragraph = ""
  for line in characters.split_lines(prose) + [""] {
    if not line.is_blank() {
      if not paragraph.is_empty() { paragraph.push(' ') }
      paragraph.add(line.trim())
    } else if not paragraph.is_empty() {
      found.push(replace(edit paragraph, ""))
    }
  }

  found
}

// As in Markdown, a run of backticks is closed by the next run of the same length, so that code can
// hold backticks too. A run that's never closed is plain text.
pub fn spans(paragraph: Str) -> List<Span> {
  runs = backtick_runs(paragraph)
  var found = List<Span>(), done = 0
  for index, open in runs {
    if open.start < done { continue }
    close = runs[index + 1..].first_where(run => run.size() == open.size()) else continue
    if done < open.start { found.push(:plain(paragraph[done..open.start])) }
    found.push(:code(paragraph[open.start..open.end], paragraph[open.end..close.start]))
    done = close.end
  }

  if done < paragraph.size { found.push(:plain(paragraph[done..])) }
  found
}

// Returns a run of backticks that can enclose the code in Markdown.
pub fn fence_for(code: Str) -> Text {
  var size = 3
  for run in backtick_runs(code) { size = max(size, run.size() + 1) }
  "`".repeat(size)
}

type Run { start: Size, end: Size }

fn Run.size(self) -> Int { @end - @start }

fn backtick_runs(text: Str) -> List<Run> {
  var runs = List<Run>()
  for start, byte in text.bytes {
    if byte == '`' and (start == 0 or text[start - 1] != '`') {
      runs.push(Run { start, end: text.skip(start, "`") })
    }
  }

  runs
}
