// Reads prose: its paragraphs, and the code and links in each.

import unicode
import ./characters
import ./urls

// How much of a text is read as markup.
pub type Syntax =
  | literal  // It's all plain words.
  | simple   // A blank line ends a paragraph, and code goes between backticks.
  | full     // It may also have links, and what structure.stet reads.

pub type Span =
  | plain(Str)
  | code(fence: Str, source: Str)
  | link(label: Str, url: Str)  // The label has the simple syntax.
  | address(Str)

// Returns each paragraph as one line.
pub fn paragraphs(prose: Str) -> List<Text> {
  var found = List<Text>(), paragraph = ""
  for line in characters.split_lines(prose) + [""] {
    if not line.is_blank() {
      if not paragraph.is_empty() { paragraph.push(' ') }
      paragraph.add(line.trim())
    } else if not paragraph.is_empty() {
      found.push(replace(edit paragraph, ""))
    }
  }

  found
}

const starts_no_span = ascii_set_where(c => c is not '`' | '[' | 'h')

// Where two spans would overlap, the one that starts first wins.
pub fn spans(paragraph: Str, syntax: Syntax = :full) -> List<Span> {
  scanner = Scanner(paragraph)
  var found = List<Span>(), done = 0, at = 0
  while at < paragraph.size {
    if scanner.span_at(at, syntax) is some((span, end)) {
      if done < at { found.push(:plain(paragraph[done..at])) }
      found.push(span)
      done = end
      at = end
    } else {
      at = paragraph.skip(at + 1, starts_no_span)
    }
  }

  if done < paragraph.size { found.push(:plain(paragraph[done..])) }
  found
}

// The closing marks are found beforehand, since a search from each opening one could take a pass
// over the whole text.
type Scanner { text: Str, code_ends: Map<Int, Int>, closing_parentheses: Map<Int, Int> }

fn Scanner.new(text: Str) -> Scanner {
  partners = if text.contains("](") { closing_parentheses(text) } else { Map<Int, Int>() }
  Scanner { text, code_ends: code_ends(text), closing_parentheses: partners }
}

// Returns the code or the link that starts here, and where it ends.
fn Scanner.span_at(self, start: Int, syntax: Syntax) -> (Span, Int)? {
  match @text[start] {
    '`' if syntax is not :literal => {
      end = try @code_ends.get(start)
      fence = @text[start..@text.skip(start, "`")]
      (:code(fence, @text[start + fence.size..end - fence.size]), end)
    }
    '[' if syntax is :full => @link_at(start)
    'h' if syntax is :full => {
      address = try urls.address_at_start(@text[start..])
      (:address(address), start + address.size)
    }
    else => none
  }
}

fn Scanner.link_at(self, start: Int) -> (Span, Int)? {
  var bracket = start + 1
  while (try @text.get(bracket)) is not '[' | ']' {
    bracket = @code_ends.get(bracket) else bracket + 1
  }

  if @text[bracket] != ']' { return none }
  parenthesis = try @closing_parentheses.get(bracket + 1)
  label = @text[start + 1..bracket]
  url = @text[bracket + 2..parenthesis]
  if label.is_blank() or not urls.has_scheme(url) { return none }
  (:link(label, url), parenthesis + 1)
}

// Says where code would end if it started at each run of backticks. As in Markdown, a run is closed
// by the next of the same length, so that code can hold backticks too.
fn code_ends(text: Str) -> Map<Int, Int> {
  var ends = Map<Int, Int>(), last_of_size = Map<Int, Int>()
  for run in backtick_runs(text) {
    if last_of_size.get(run.size()) is some(start) { ends[start] = run.end }
    last_of_size[run.size()] = run.start
  }

  ends
}

// Finds the partner of each opening parenthesis that's closed before any whitespace.
fn closing_parentheses(text: Str) -> Map<Int, Int> {
  var partners = Map<Int, Int>(), open = List<Int>()
  for (at, char) in unicode.char_indices(text) {
    if char.is_space() { open.clear() }
    if char == '(' { open.push(at) }
    if char == ')' and open.pop() is some(start) { partners[start] = at }
  }

  partners
}

// Returns a run of backticks that can enclose the code in Markdown.
pub fn fence_for(code: Str) -> Text {
  var size = 3
  for run in backtick_runs(code) { size = max(size, run.size() + 1) }
  "`".repeat(size)
}

type Run { start: Size, end: Size }

fn Run.size(self) -> Int { @end - @start }

fn backtick_runs(text: Str) -> List<Run> {
  var runs = List<Run>()
  for start, byte in text.bytes {
    if byte == '`' and (start == 0 or text[start - 1] != '`') {
      runs.push(Run { start, end: text.skip(start, "`") })
    }
  }

  runs
}
