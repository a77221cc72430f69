// The declarations that real_tools.stet renders, each with what its comment should say.
import doccomment { Declaration, Docs, Example, Parameter, Reference, Topic }
import json { Json }
import random
import unicode

pub fn all() -> List<Sample> {
  hostile_texts()
    + hostile_structures()
    + touching_punctuation()
    + script_references()
    + runs()
    + everyday_sentences()
    + odd_schemes()
}

// Names, types, prose, captions, code and references are all made of each tool's own markup.
fn hostile_texts() -> List<Sample> { List.filled_by(2400, seed => Sample(seed)) }

// So are the lists, code blocks and links that these are full of.
fn hostile_structures() -> List<Sample> {
  List.filled_by(1200, seed => Sample(seed, is_structured: true))
}

// What touches inline code, a link or a script's URL can change how a tool reads it.
fn touching_punctuation() -> List<Sample> {
  punctuation.char_list().map(outside => Sample.touching(outside))
    + punctuation.char_list().map(outside => Sample.touching_links(outside))
    + "1é {punctuation}".char_list().map(outside => Sample.touching_scripts(outside))
}

// Every preset has to refuse these.
fn script_references() -> List<Sample> { scripts.map(url => Sample.linking(url.cut(':').0)) }

// A tool may show a run of two to eight hyphens or full stops as dashes or an ellipsis.
fn runs() -> List<Sample> {
  ["-", "."].flat_map(char => List.filled_by(7, at => Sample.with_run(char.repeat(at + 2))))
}

// Runs, scripts and addresses, as a person might write them.
fn everyday_sentences() -> List<Sample> {
  sentences = [
    "Pass --force, a---b or `--dry...`, then wait... See https://xn--mnchen-3ya.de/v1...v2",
    "See [x](javascript:alert(1)) or data:text/html,x.",
    "Read it (at https://x.org/a_b_?x=1&y=2#top). See https://x.org/f(a), then go.",
  ]

  sentences.map(sentence => Sample.saying(sentence))
}

// A reference's scheme may be too short or too long, or have an odd character inside or first.
fn odd_schemes() -> List<Sample> {
  List.filled_by(65, size => Sample.linking("a".repeat(size)))
    + "1é {punctuation}".char_list().map(char => Sample.linking("a{char}a"))
    + "1é{punctuation}".char_list().map(char => Sample.linking("{char}a"))
}

const fragments: List<Text> = [
  " ",
  " ",
  " ",
  " ",
  "\n",
  "\n\n",
  "\r",
  "\t",
  "\u{2028}",
  "\u{85}",
  "\u{a0}",
  "\u{200b}",
  "\u{0}",
  "\u{202e}",
  "word",
  "é",
  "*",
  "/",
  "*/",
  "/*",
  `\`,
  `\u002a`,
  `\user`,
  "??/",
  `"`,
  `"""`,
  "`",
  "`",
  "```",
  "@",
  "@param x",
  `{@link y}`,
  `{`,
  "}",
  "@endcode",
  "</pre>",
  "</summary>",
  "<b>",
  "&amp;",
  "]]>",
  ":param x:",
  ".. note::",
  "#",
  "-",
  "12.",
  "~~~",
  "===",
  "_",
  "[a](b)",
  "|",
  ">",
  "(1)",
  "J.",
  "iv)",
  "•",
  "‣",
  "⁃",
  "(",
  ")",
  "[",
  "]",
  "'",
  "::",
  ":",
  "]:",
  "</caption>",
  "<caption>a</caption>\n",
  "<CapTion>a</cAption>\n",
  "$name",
  "javascript:a",
  "Data:",
  "--",
  "...",
]

// A structured text is made of lines that start with these, and have links and addresses in them.
const line_indents: List<Text> = ["", "", "", " ", "  ", "  ", "   ", "    ", "\t", "      "]
const markers: List<Text> = ["- ", "- ", "* ", "1. ", "1. ", "17. ", "", ""]
const fences: List<Text> = ["```", "```", "````", "```json"]
const url_fragments: List<Text> = ["a_", "(", "(b)", ")", "@c", "&d=", "&lt;", "*/", "!", "[", "`"]
const label_fragments: List<Text> = ["", "", "", "^", ")", "`]: a`", "`[`", "\u{a0}", "http://y"]
const scripts: List<Text> = ["javascript:alert(1)", "VBScript:a", "dAtA:text/html,x"]

// One thing that a reader should find in the comment.
pub data Item is Json {
  topic: Text,
  kind: Text,
  prose: Text,
  name: Text = "",
  type_name: Text = "",
  code: Text = "",
}

// Builds a declaration that inherits about half of its text, and lists what its comment should say.
pub data Sample {
  rng: random.Rng,

  // Whether its texts are full of lists, code blocks and links. Its names are then harmless.
  is_structured: Bool = false,
  heir: Declaration = Declaration {},
  parent: Declaration = Declaration {},
  items: List<Item> = [],
}

fn Sample.new(seed: Int, is_structured: Bool = false) -> Sample {
  var sample = Sample { rng: random.new(seed), is_structured }

  // With only a summary, it can take a one-line form.
  if not sample.one_in(4) {
    sample.add_signature()
    sample.add_examples()
    sample.add_references()
    if sample.one_in(2) { sample.describe(:details, "details") }
    if sample.one_in(2) { sample.describe(:deprecation, "deprecation") }
  }

  sample.describe(:summary, "summary")
  sample.heir.implements = [sample.parent]
  sample
}

fn Sample.one_in(edit self, count: Int) -> Bool { @rng.below(count) == 0 }

fn Sample.hostile(edit self, word: Str = "word", limit: Int = 24) -> Text {
  var pieces: List<Text> = [word]
  for _ in 0..@rng.below(limit) { pieces.push(fragments[@rng.below(fragments.size)]) }
  @rng.shuffle(edit pieces)
  pieces.join("")
}

fn Sample.pick(edit self, choices: [Text]) -> Text { choices[@rng.below(choices.size)] }

fn Sample.link(edit self) -> Text {
  var url = if @one_in(6) { @pick(scripts) } else { "https://x.org/" }
  for _ in 0..@rng.below(4) {
    url.add(@pick(if @one_in(4) { fragments } else { url_fragments }))
  }

  if @one_in(3) { return url }
  "[{@pick(label_fragments)}{@hostile(limit: 4)}{@pick(label_fragments)}]({url})"
}

fn Sample.structured(edit self) -> Text {
  var text = ""
  for _ in 0..=@rng.below(7) {
    indent = @pick(line_indents)
    if @one_in(5) {
      text.add("{indent}{@pick(fences)}\n{indent}{@hostile(limit: 9)}\n{indent}````\n")
    } else {
      text.add(indent + @pick(markers) + @hostile(limit: 4))
      while @one_in(3) {
        text.add(@pick(["", " ", "!", "(", "["]) + @link() + @hostile("", 2))
      }

      text.add(if @one_in(3) { "\n\n" } else { "\n" })
    }
  }

  text
}

// Most are harmless, since one name that's refused leaves nothing to read back.
fn Sample.name(edit self, word: Str) -> Text {
  @hostile(word, if @one_in(3) and not @is_structured { 5 } else { 1 })
}

// Every convention refuses a parameter's name that has whitespace or a backtick.
fn Sample.parameter_name(edit self, word: Str) -> Text {
  unicode.words(@name(word)).join("").replace("`", "")
}

fn Sample.add_signature(edit self) {
  if @one_in(2) {
    name = @parameter_name("T")
    @heir.signature.type_parameters.push(name)
    @parent.signature.type_parameters.push("Old")
    @describe(:type_parameter(name), "type_parameter", name, old_name: "Old")
  }

  for word in ["second", "first"] {
    parameter = Parameter { name: @parameter_name(word), type_name: @name("Type") }
    @heir.signature.parameters.push(parameter)
    @parent.signature.parameters.push(Parameter { name: "old_{word}" })
    @describe(
      :parameter(parameter.name),
      "parameter",
      parameter.name,
      parameter.type_name,
      "old_{word}",
    )
  }

  if @one_in(2) {
    type_name = @name("Type")
    @heir.signature.returns = type_name
    @parent.signature.returns = ""
    @describe(:returns, "returns", type_name: type_name)
  }

  if @one_in(2) {
    name = @name("Failure")
    @heir.signature.errors.push(name)
    @describe(:error(name), "error", name, old_name: name)
  }
}

// Returns prose as it's given and as it should be read, which differ if a mention is renamed.
fn Sample.prose(edit self, is_inherited: Bool, is_structured: Bool = false) -> (Text, Text) {
  text = if is_structured { @structured() } else { @hostile() }
  if @heir.signature.parameters.is_empty() or @one_in(2) { return (text, text) }
  mention = if @one_in(2) { "`old_second` " } else { "`f(old_second)`." }
  renamed = mention.replace("old_second", @heir.signature.parameters[0].name)
  ((if is_inherited { mention } else { renamed }) + text, renamed + text)
}

fn Sample.describe(
  edit self,
  topic: Topic,
  kind: Str,
  name: Str = "",
  type_name: Str = "",
  old_name: Str = "",
) {
  is_inherited = topic is not :deprecation and @one_in(2)
  (given, prose) = @prose(is_inherited, @is_structured)
  @items.push(Item { topic: "{topic}", kind, prose, name, type_name })

  key = if is_inherited { old_name } else { name }
  edit docs = if is_inherited { @parent.docs } else { @heir.docs }
  match topic {
    :summary => docs.summary = given
    :details => docs.details = given
    :type_parameter(_) => docs.type_parameters[key] = given
    :parameter(_) => docs.parameters[key] = given
    :returns => docs.returns = given
    :error(_) => docs.errors[key] = given
    :deprecation => docs.deprecation = given
    :example(_) | :reference(_) => panic("these are inherited as whole lists")
  }
}

fn Sample.add_examples(edit self) {
  is_inherited = @one_in(2)
  for index in 0..@rng.below(3) {
    (caption, prose) = if @one_in(3) { ("", "") } else { @prose(is_inherited) }
    code = if @one_in(8) { @hostile("", 3) } else { @hostile() }
    @items.push(Item { topic: "{Topic.example(index)}", kind: "example", prose, code })

    edit docs = if is_inherited { @parent.docs } else { @heir.docs }
    docs.examples.push(Example { code, caption, language: "text" })
  }
}

fn Sample.add_references(edit self) {
  is_inherited = @one_in(2)
  for kind in ["symbol", "url"] {
    if @one_in(2) { continue }
    (note, prose) = if @one_in(3) { ("", "") } else { @prose(is_inherited) }
    name = if kind == "url" { "http://{@hostile()}" } else { @name("Symbol") }

    edit docs = if is_inherited { @parent.docs } else { @heir.docs }
    @items.push(Item { topic: "{Topic.reference(docs.references.size)}", kind, prose, name })
    docs.references.push(Reference {
      target: if kind == "url" { :url(name) } else { :symbol(name) },
      note,
    })
  }
}

const punctuation = `!"#$%&'()*+,-./:;<=>?@[\]^_{|}~`

// A summary in which this character touches both ends of code that's each kind of punctuation.
fn Sample.touching(outside: Char) -> Sample {
  Sample.saying(punctuation.char_list().map(code => "{outside}`{code}`{outside}").join(" "))
}

// The same for links, whose labels and URLs start or end with each kind.
fn Sample.touching_links(outside: Char) -> Sample {
  links = punctuation.char_list().map(char => "{outside}[{char}a{char}](ab:/{char}){outside}")
  Sample.saying(links.join(" "))
}

// The same for URLs that run a script, as words, as code that may be written as words, and as
// links.
fn Sample.touching_scripts(outside: Char) -> Sample {
  forms = scripts.flat_map(url => [copy url, "`` `{url} ``", "[x]({url})", "[{url}](ab:c)"])
  Sample.saying(forms.map(form => "{outside}{form}{outside}").join(" "))
}

// Each kind of text has this run, alone and next to each kind of punctuation, and so does a URL.
fn Sample.with_run(run: Str) -> Sample {
  words = "1a{punctuation}".char_list().map(char => "{char}{run}{char} {run}{char}").join(" ")
  url = "https://x{run}y.org/{run}a{run}"
  simple = "{run} a{words} `{run}` {url}"
  summary = "{simple} [{run} a `{run}`]({url})"
  docs = Docs {
    summary,
    examples: [Example { caption: simple, code: run, language: "text" }],
    references: [Reference { target: :url(url), note: simple }],
  }

  Sample {
    rng: random.new(run.size),
    heir: Declaration { docs },
    items: [
      Item { topic: "{Topic.summary}", kind: "summary", prose: summary },
      Item { topic: "{Topic.example(0)}", kind: "example", prose: simple, code: run },
      Item { topic: "{Topic.reference(0)}", kind: "url", prose: simple, name: url },
    ],
  }
}

fn Sample.saying(prose: Str) -> Sample {
  Sample {
    rng: random.new(0),
    heir: Declaration { docs: Docs { summary: prose } },
    items: [Item { topic: "{Topic.summary}", kind: "summary", prose }],
  }
}

// A reference whose URL would be read as Markdown if it weren't a link.
fn Sample.linking(scheme: Str) -> Sample {
  url = "{scheme}://x/_c_/"
  Sample {
    rng: random.new(0),
    heir: Declaration { docs: Docs { references: [Reference { target: :url(url) }] } },
    items: [Item { topic: "{Topic.reference(0)}", kind: "url", prose: "", name: url }],
  }
}
