# Notes

## Rules that must always hold
1. Nothing that I write can end the comment early, swallow the code after it, or start a tag that I
   didn't ask for. Nor can anything in an item, a code block, a label or a URL start other markup.
2. My parameters are documented in the signature's order, under the names that they have now.
3. Inherited text never replaces what I wrote for this declaration.
4. An inherited mention of a parameter names my parameter at the same position. `max-size-size` has
   no mention, even if `max-size` and `size` are parameters. It's one name, since `max` is no
   parameter, and is left alone with a warning for each old name.
5. An example that has any code keeps all of its lines, blank ones too. In every preset, so does a
   code block.
6. I'm warned of each part that's undocumented, and of any text of mine that's left out.
7. I'm warned when a name is changed where it may be a method, a field, an option or a keyword.
   README.md lists those places. An old name gets its warning in Chinese, Japanese and Korean text,
   as in English.
8. No type or error name of mine can end JSDoc's braces early, or leave them open.
9. A list or a code block is shown inside the text that has it, under that text's tag, and draws in
   nothing that follows. README.md has the one limit, which is Doxygen's summary.
10. A URL is never split across lines, renamed, or the cause of a `doubtful_name`. An `http://` or
    `https://` address is inherited exactly as it was written, wherever it stands. But inline code
    that's exactly a parameter's name is a mention, even if it's an address such as
    `http://x.org/role`, so there rule 4 wins.
11. A spelling never changes plain words, a code block, an example's code or a URL.
12. Nothing that I write becomes a link that runs a script. But `jsdoc` doesn't escape HTML in a
    name, a type or a symbol, since types need `<`, `&` and quotes. It only refuses one that's
    plainly such a link, so a template may show other HTML there, or a scheme hidden by entities.

## Other rules
- Between ancestors that are equally near, the first one listed wins.
- Text is inherited past an ancestor that has fewer parameters. If `f(a, b)` is implemented by
  `f(a)`, and that by `f(x, y)`, then `y` gets the text of `b`.
- A quoted string that ends an address has to open and close on one line. A quote inside an address
  opens no string. One directly before an address does, unless it's inside another string.
- In inline code the longest name wins, so `max-size` isn't a mention of `size` if both are
  parameters. An old name without its punctuation, as `kwargs` is of `**kwargs`, only gets a
  warning.
- In Chinese, Japanese or Korean text, every old name that could be a word gets its warning, so
  `最大数量` gets one for `数量` even if it's a parameter's name too. The marks that those scripts share,
  such as `ー`, count as theirs.
- A warning that an example or a reference isn't inherited gives its number in the ancestor, where
  blank examples count. One about an inherited example gives its number in the comment.
- If an ancestor has a parameter and a type parameter of the same name, a mention means the
  parameter.
- A parameter with an empty name keeps its position, but has no entry and no warning. Use that for
  a repeated placeholder such as `_`, since a repeated name is refused, even in an ancestor.
- An error that's documented but not declared is kept, after the declared ones, with no warning.
- A word, inline code, a URL or a line of code that's wider than the comment overflows it. A
  word isn't parted from markup that touches it, so a long tag in C# and its first word may
  overflow.
- Width is in display columns, and a tab counts as `tab_width` of them wherever it is.
- Every Unicode line break becomes LF. One at the very end of an example adds no line.
- A control character, or one that overrides the direction of text, is written as its number, such
  as U+001B. In an example or a code block, that gets the `altered` warning.
- Inline code that the convention can't mark safely is written as plain, escaped words.
- An address in a caption or a note is escaped like any word, but a tool may still link it.
- In `sphinx`, a reference whose URL has `--` or `...` is written with that URL as its label too,
  since only a label can be escaped.
- A reference's URL needs a scheme of 2 to 32 characters, in every convention, as a link's does.
  Characters that aren't safe in markup are percent-encoded.
- Javadoc's names and references can't have `<`, so give them without type arguments. Nor can they
  have `&`, `"`, `@`, a brace, `*/` or `\u`.
- A rustdoc name can't have a backtick. A symbol can't have a backtick or `]:` in rustdoc, `}` in
  JSDoc, or a backtick or a backslash in Sphinx.
- An example's language has to be one word even if it has only a caption, but not if it's missing.
- A word of prose that has only invisible characters counts as a space.
- An item's marker needs a space after it, and not a tab. The rest of its line is always text, so
  `- - a` is one item.
- A list inside a numbered one has to start with `1. ` too, so that a wrapped line such as
  "2020. It works." stays part of its item's text.
- Only spaces and tabs make an indent. A line of code that has less than its opening line loses what
  it has, and a tab that's only partly lost leaves spaces.
- A fence's language is a word that an example could have, and may follow a space. Both fences of a
  blank block are words, so its second one opens nothing.
- A label loses the whitespace at its ends. A bare address needs no space before it, and its scheme
  has to be in lower case.
- A link whose URL or label a convention refuses is written as escaped words. A code block that it
  refuses is `unwritable`, as an example is.
- A spelling is read as it would be between backticks: it loses the whitespace at its ends, its
  lines are joined by spaces, and if it's a parameter's name, it's marked as one.
- Terms are looked up after inherited mentions are renamed. The ancestor's parameters still decide
  whether hyphenated code is one name, so an inherited `date-time` is spelled for `f(date, time)`
  unless it was a subtraction there too.
