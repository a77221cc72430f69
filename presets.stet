// The conventions of some common documentation tools. Each is plain data, so you can change it.

pub module

import ./conventions {
  BlockStyle, CodeBlock, Convention, Escape, ExampleStyle, Form, LinkStyle, ListMarkup, ListStyle,
  Part, Pattern, Position, ProseStyle, Quoting, Section, TypeBrackets, Wrapper, refusing, replacing,
}

// A section whose items each start with a tag. A text that has a list or a code block isn't
// indented: Javadoc would show the indent in code, and JSDoc takes it off the first line alone.
fn tagged(open: Str, paragraph: Str = "\n") -> Section {
  Section {
    item: Wrapper { open },
    indent: "  ",
    block_indent: "",
    paragraph: Wrapper { open: paragraph },
    is_compact: true,
  }
}

fn html_link(escapes: [Escape]) -> LinkStyle {
  LinkStyle { around: Quoting { open: `<a href="$target">`, close: "</a>", escapes } }
}

fn html_lists(paragraph: Str) -> ListStyle {
  item = Wrapper { open: "<li>", close: "</li>" }
  ListStyle {
    bullets: ListMarkup { around: Wrapper { open: "<ul>", close: "</ul>" }, item },
    numbers: ListMarkup { around: Wrapper { open: "<ol>", close: "</ol>" }, item },
    paragraph: Wrapper { open: paragraph },
  }
}

// Markdown and reStructuredText write these alike. Both carry a list on past blank lines, but end
// it at an empty comment.
fn hanging_lists(comment: Str) -> ListStyle {
  ListStyle {
    bullets: ListMarkup { item: Wrapper { open: "- " } },
    numbers: ListMarkup { item: Wrapper { open: "$number. " } },
    is_hanging: true,
    separator: [comment, ""],
  }
}

// Java, for Javadoc.
pub fn javadoc() -> Convention {
  // The compiler reads \u002a as * even in a comment, and rejects a \u that's malformed.
  html = replacing([
    ("&", "&amp;"),
    ("<", "&lt;"),
    (">", "&gt;"),
    ("@", "&#64;"),
    ("*/", "*&#47;"),
    (`\u`, "&#92;u"),
  ])

  names = refusing(["<", "&", `"`, "@", `{`, "}", "*/", `\u`])
  pre = CodeBlock { open: ["<pre>"], close: ["</pre>"], escapes: html }
  Convention {
    forms: [
      Form {
        shape: :one_line("/** ", " */"),
        forbidden: [`\u`],
        escapes: refusing(["*"], at: :line_start),
      },
      Form { shape: :block("/**", " * ", " */"), forbidden: [`\u`] },
    ],
    prose: ProseStyle {
      escapes: html,
      code: [
        Quoting { open: `{@code `, close: "}", escapes: refusing([`{`, "}", "@", "*/", `\u`]) },
        Quoting { open: "<code>", close: "</code>", escapes: html },
      ],
      link: html_link(html),
    },
    blocks: BlockStyle { lists: html_lists("<p>"), code: [pre] },
    examples: ExampleStyle { caption: Wrapper { open: "<p>" }, blocks: [pre] },
    symbol_link: Quoting { open: "$target ", escapes: names },
    url_link: Quoting { open: `<a href="$target">$target</a> `, escapes: html },
    name_escapes: names,
    sections: Map.of_pairs([
      (Part.summary, Section { paragraph: Wrapper { open: "\n<p>" } }),
      (
        :details,
        Section {
          item: Wrapper { open: "<p>" },
          block_item: Wrapper {},  // Javadoc warns of an empty paragraph.
          paragraph: Wrapper { open: "\n<p>" },
        },
      ),
      (:examples, Section { paragraph: Wrapper { open: "\n<p>" } }),
      (:type_parameters, tagged("@param <$name> ", "<p>")),
      (:parameters, tagged("@param $name ", "<p>")),
      (:returns, tagged("@return ", "<p>")),
      (:errors, tagged("@throws $name ", "<p>")),
      (:references, tagged("@see ", "<br>")),
      (:deprecation, tagged("@deprecated ", "<p>")),
    ]),
  }
}

// Keeps plain text from being read as Markdown. Emphasis can't end inside a word, so snake_case
// needs no escape.
fn markdown_escapes() -> List<Escape> {
  backslashed("\\`*~[")
    + replacing([("<", "&lt;"), ("&", "&amp;")])
    + backslashed("_", at: :word_end)
    + backslashed("#-+=>|:", at: :line_start)
    + backslashed(".)", at: :number_end)
}

fn backslashed(characters: Str, at: Position = :anywhere) -> List<Escape> {
  characters.char_list().map(char => Escape { text: "{char}", replacement: "\\{char}", at })
}

// Keeps a tool's smart punctuation from showing these as a dash or an ellipsis.
fn run_escapes() -> List<Escape> { replacing([("--", `\-\-`), ("...", `\.\.\.`)]) }

fn markdown_code(refused: [Escape]) -> List<Quoting> {
  [
    Quoting { open: "`", close: "`", escapes: refusing(["`"]) + refused },
    Quoting { open: "`` ", close: " ``", escapes: refusing(["``"]) + refused },
  ]
}

fn fenced() -> CodeBlock { CodeBlock { open: ["$fence$language"], close: ["$fence"] } }

fn markdown_link() -> LinkStyle {
  LinkStyle {
    // Without its semicolon, nothing in the URL is an entity.
    around: Quoting { open: "[", close: "]($target)", escapes: backslashed(";") },
    parenthesis_escapes: backslashed("()"),
    // [^ starts a footnote, and ]: defines a link even inside code.
    label_escapes: backslashed("]") + backslashed("^", at: :word_start),
    code_escapes: refusing(["]:"]),
    // This would make it an image.
    escapes_before: backslashed("!"),
  }
}

// A section under a Markdown heading.
fn headed(title: Str, item: Str = "", indent: Str = "") -> Section {
  Section { heading: ["# {title}", ""], item: Wrapper { open: item }, indent }
}

// Rust, for rustdoc.
pub fn rustdoc() -> Convention {
  names = refusing(["`"])
  Convention {
    forms: [Form { shape: :lines("/// ") }],
    prose: ProseStyle {
      escapes: run_escapes() + markdown_escapes(),
      code: markdown_code([]),
      link: markdown_link(),
    },
    // With no language, a block would be run as a test.
    blocks: BlockStyle {
      lists: hanging_lists("<!-- -->"),
      code: [CodeBlock { ..fenced(), default_language: "text" }],
    },
    examples: ExampleStyle { blocks: [fenced()] },
    // With ]: in it, the line would define a link, and wouldn't be shown.
    symbol_link: Quoting { open: "[`$target`] ", escapes: names + refusing(["]:"]) },
    url_link: Quoting { open: "<$target> " },
    name_escapes: names,
    sections: Map.of_pairs([
      (Part.summary, Section {}),
      (:details, Section {}),
      (:deprecation, headed("Deprecated")),
      (:type_parameters, headed("Type parameters", "* `$name` - ", "  ")),
      (:parameters, headed("Arguments", "* `$name` - ", "  ")),
      (:returns, headed("Returns")),
      (:errors, headed("Errors", "* `$name` - ", "  ")),
      (:examples, headed("Examples")),
      (:references, headed("See also", "* ", "  ")),
    ]),
  }
}

// Returns each way to write the text in a mix of capitals.
fn in_any_case(text: Str) -> List<Pattern> {
  var variants: List<Text> = [""]
  for char in text.chars {
    cases = Set.of(["{char}".lower_ascii(), "{char}".upper_ascii()]).keys()
    variants = variants.flat_map(start => cases.map(next => start + next))
  }

  variants.filter_map(variant => Pattern.of(variant))
}

// JavaScript and TypeScript, for JSDoc. Editors show its text as Markdown.
pub fn jsdoc() -> Convention {
  // Code has no escapes that a reader won't see, so these touch as little of it as they can.
  code = replacing([("*/", `*\/`), (`{@`, `{\@`)]) + replacing([("@", `\@`)], at: :word_start)

  // A caption's tags can be in any mix of capitals, and it ends even inside inline code.
  caption_starts = in_any_case("<caption>")
    .map(tag => Escape { text: tag, replacement: "\\{tag}", at: :line_start })
  caption_ends = refusing(in_any_case("</ca"))

  // Names, types and symbols have no escapes for Markdown or HTML, either of which can make a link.
  attributes = ["href=", "href='", `href="`].flat_map(start => in_any_case(start))
  names = code
    + refusing(["](", "] (", "<"], at: :before_script)
    + refusing(attributes, at: :before_script)
  Convention {
    forms: [Form { shape: :one_line("/** ", " */") }, Form { shape: :block("/**", " * ", " */") }],
    prose: ProseStyle {
      escapes: replacing([("*/", `\*\/`), ("@", `\@`)]) + markdown_escapes(),
      code: markdown_code(
        code.map(escape => Escape { ..escape, replacement: none }) + caption_ends
      ),
      link: markdown_link(),
    },
    blocks: BlockStyle {
      lists: hanging_lists("<!-- -->"),
      code: [CodeBlock { ..fenced(), escapes: code + caption_starts, is_lossy: true }],
    },
    examples: ExampleStyle {
      caption: Wrapper { open: "<caption>", close: "</caption>" },
      blocks: [CodeBlock { escapes: code + caption_starts, is_lossy: true }],
    },
    symbol_link: Quoting { open: `{@link $target} `, escapes: names + refusing(["}"]) },
    url_link: Quoting { open: `{@link $target} ` },
    name_escapes: names,
    type_brackets: TypeBrackets { open: '{', close: '}', any_type: "*", escape: '\\' },
    sections: Map.of_pairs([
      (Part.summary, Section {}),
      (:details, Section {}),
      (:type_parameters, tagged("@template $name - ")),
      (
        :parameters,
        Section {
          ..tagged("@param $name - "),
          typed_item: Wrapper { open: `@param {$type} $name - ` },
        },
      ),
      (
        :returns,
        Section { ..tagged("@returns - "), typed_item: Wrapper { open: `@returns {$type} ` } },
      ),
      (:errors, tagged(`@throws {$name} `)),
      (:deprecation, tagged("@deprecated ")),
      (:references, tagged("@see ")),
      (:examples, Section { ..tagged("@example "), indent: "" }),
    ]),
  }
}

// C and C++, for Doxygen.
pub fn doxygen() -> Convention {
  commands = backslashed(`\@<>&#%$"`)

  // With no backslash, these are shown as dashes.
  dashes = replacing([("---", `\---`), ("--", `\--`)])

  // A backslash makes some of these into commands, so an invisible character comes first instead.
  line_starts = "-+=~|".char_list()
    .map(char => Escape { text: "{char}", replacement: "&zwj;{char}", at: :line_start })
  escapes = commands
    + backslashed("`*[")
    + backslashed("_", at: :word_end)
    + backslashed(".", at: :number_end)
    + line_starts
  code: List<CodeBlock> = [
    CodeBlock { open: ["@code"], close: ["@endcode"], escapes: refusing(["@endcode", `\endcode`]) },
    CodeBlock { open: ["<pre>"], close: ["</pre>"], escapes: commands },
  ]

  // A name or a symbol could be a Markdown link.
  script_links = refusing(["](", "] ("], at: :before_script)
  Convention {
    forms: [
      // Compilers warn of both of these in a block comment. ??/ is the trigraph for a backslash.
      Form { shape: :block("/**", " * ", " */"), forbidden: ["/*", "??/\n"] },
      Form { shape: :lines("/// "), line_joiners: [`\`, "??/"] },
    ],
    prose: ProseStyle {
      escapes: dashes + escapes,
      code: [
        Quoting { open: "`", close: "`", escapes: refusing(["`", "'", `\`, "@"]) },
        Quoting { open: "<tt>", close: "</tt>", escapes },
      ],
      // A backslash is no escape in an attribute.
      link: html_link(replacing([("&", "&amp;"), ("@", "&#64;")])),
    },
    blocks: BlockStyle { lists: html_lists("<br>"), code },
    examples: ExampleStyle { blocks: code },
    // The & in f(T&) can't start an entity, and has to stay as it is for the link to be found.
    symbol_link: Quoting {
      open: "$target ",
      escapes: replacing([("&", "&")], at: :word_end) + backslashed("\\@<>&\"`") + script_links,
    },
    url_link: Quoting { open: "$target ", escapes: dashes + backslashed("@") },
    name_escapes: commands + backslashed("`") + script_links,
    // A blank line would end a tag's text, so its paragraphs have a line break instead.
    sections: Map.of_pairs([
      (Part.summary, Section { item: Wrapper { open: "@brief " } }),
      (:details, Section {}),
      (:examples, Section {}),
      (:type_parameters, tagged("@tparam $name ", "<br>")),
      (:parameters, tagged("@param $name ", "<br>")),
      (:returns, tagged("@return ", "<br>")),
      (:errors, tagged("@throws $name ", "<br>")),
      (:deprecation, tagged("@deprecated ", "<br>")),
      (:references, tagged("@see ", "<br>")),
    ]),
  }
}

const para = Wrapper { open: "<para>", close: "</para>" }

// A section whose items are XML elements.
fn element(open: Str, close: Str) -> Section {
  Section { item: Wrapper { open, close }, paragraph: para, is_compact: true }
}

fn xml_list(kind: Str) -> ListMarkup {
  ListMarkup {
    around: Wrapper { open: "<list type=\"{kind}\">", close: "</list>" },
    item: Wrapper { open: "<item><description>", close: "</description></item>" },
  }
}

// C#, for its XML documentation.
pub fn csharp() -> Convention {
  text = replacing([("&", "&amp;"), ("<", "&lt;"), (">", "&gt;")])
  attribute = text + replacing([(`"`, "&quot;")])
  code = CodeBlock { open: ["<code>"], close: ["</code>"], escapes: text }
  Convention {
    forms: [Form { shape: :lines("/// ") }],
    prose: ProseStyle {
      escapes: text,
      code: [Quoting { open: "<c>", close: "</c>", escapes: text }],
      parameter: Quoting { open: `<paramref name="`, close: `"/>`, escapes: attribute },
      type_parameter: Quoting { open: `<typeparamref name="`, close: `"/>`, escapes: attribute },
      link: LinkStyle {
        around: Quoting { open: `<see href="$target">`, close: "</see>", escapes: attribute },
      },
    },
    blocks: BlockStyle {
      lists: ListStyle {
        bullets: xml_list("bullet"),
        numbers: xml_list("number"),
        paragraph: para,
      },
      code: [code],
    },
    examples: ExampleStyle { blocks: [code] },
    symbol_link: Quoting { open: `cref="$target">`, escapes: attribute },
    url_link: Quoting { open: `href="$target">`, escapes: attribute },
    name_escapes: attribute,
    sections: Map.of_pairs([
      (Part.summary, element("<summary>", "</summary>")),
      (:details, element("<remarks>", "</remarks>")),
      (:deprecation, element("<remarks>Deprecated: ", "</remarks>")),
      (:type_parameters, element(`<typeparam name="$name">`, "</typeparam>")),
      (:parameters, element(`<param name="$name">`, "</param>")),
      (:returns, element("<returns>", "</returns>")),
      (:errors, element(`<exception cref="$name">`, "</exception>")),
      (:examples, element("<example>", "</example>")),
      (:references, element("<seealso ", "</seealso>")),
    ]),
  }
}

// In a field, it's the indent that keeps text under its tag.
fn field(open: Str) -> Section { Section { ..tagged(open), block_indent: none } }

// Python docstrings, in reStructuredText for Sphinx. These go inside the declaration.
pub fn sphinx() -> Convention {
  quotes = `"""`
  inline_markup = backslashed("\\`*|") + backslashed("_", at: :word_end)
  url_escapes = backslashed("_", at: :word_end)
  code = CodeBlock { open: [".. code-block:: $language", ""], indent: "    " }
  Convention {
    forms: [
      Form { shape: :one_line(quotes, quotes), forbidden: [`\`] },
      Form { shape: :block(quotes, "", quotes), forbidden: [`\`] },
      Form { shape: :block(`r"""`, "", quotes) },
      Form { shape: :block(quotes, "", quotes), escapes: replacing([(`\`, `\\`), (`""`, `\"\"`)]) },
    ],
    prose: ProseStyle {
      escapes: run_escapes()
        // Punctuation that starts a line can make a field, a directive, a list or a heading.
        + replacing([("::", `\:\:`)])
        + replacing([(":", `\:`), ("..", `\..`)], at: :word_start)
        + backslashed(".)", at: :number_end)
        + backslashed(".)", at: :letter_end)
        // A URL is a link even with no markup.
        + backslashed(":", at: :script_colon)
        // A line of doubled backslashes would underline a heading. An escaped space isn't shown.
        + replacing([(`\`, `\ \\`)], at: :line_start)
        + inline_markup
        + backslashed(`!"#$%&'()+,-./:;<=>?@[]^_{}~•‣⁃`, at: :line_start),
      // Code doesn't open between a pair of brackets, as in (``)``), so a gap has to part them.
      code: [
        Quoting {
          open: "``",
          close: "``",
          escapes: refusing(["`"]) + refusing([")", "]"], at: :word_start),
        },
        Quoting { open: "\\ ``", close: "``", escapes: refusing(["`"]) },
      ],
      link: LinkStyle {
        around: Quoting { open: "`", close: " <$target>`__", escapes: url_escapes },
        // Like code, a link doesn't open between a pair of brackets.
        label_escapes: backslashed(")]", at: :word_start),
        marks_code: false,
      },
      code_gap: `\ `,
    },
    blocks: BlockStyle { lists: hanging_lists(".."), code: [code], is_spaced: true },
    examples: ExampleStyle { caption: Wrapper { close: "\n" }, blocks: [code] },
    symbol_link: Quoting { open: ":py:obj:`$target` ", escapes: refusing(["`", `\`]) },
    // A link with no label shows its URL without the escapes, so a run needs a label.
    url_link: Quoting { open: "`<$target>`__ ", escapes: url_escapes + refusing(["--", "..."]) },
    labeled_url_link: Quoting { open: "`$label <$target>`__ ", escapes: url_escapes },
    name_escapes: inline_markup + backslashed(":"),
    sections: Map.of_pairs([
      (Part.summary, Section {}),
      (:details, Section {}),
      (
        :deprecation,
        Section { item: Wrapper { open: ".. warning:: Deprecated: " }, indent: "   " },
      ),
      (:type_parameters, field(":Type parameter $name: ")),
      (:parameters, field(":param $name: ")),
      (:returns, field(":returns: ")),
      (:errors, field(":raises $name: ")),
      (:examples, Section {}),
      (:references, Section { item: Wrapper { open: ".. seealso:: " }, indent: "   " }),
    ]),
  }
}
