# Reviews

## 2027-01-08, after spellings were added
All of this went through `render`, from a caller that isn't committed.
- 40,000 random declarations, full of lists, fences, links, odd spaces and spellings, gave the same
  comment and warnings whether their text was written or inherited. None panicked or was refused.
- 2,400 real Python docstrings were read back by test/readers in every preset but `jsdoc`. They only
  differed in control characters, as NOTES.md says, and in curly quotes and dashes, which that
  reader can't tell from rustdoc's own.
- Hand-written cases tried the limits that README.md and NOTES.md name, some of them through the
  real `rustdoc` and `javadoc`. README.md's three samples print what it says.
- Seven kinds of input with 20,000 and 80,000 links, terms, examples, errors or ancestors took time
  in proportion, and under a second.

JSDoc, Doxygen, Sphinx itself and the C# compiler weren't run.

### Bugs
1. **An inherited URL between backticks is renamed, with no warning.** In any preset, let
   `f(people, key)` implement `f(users, id)`, whose summary is
   ``Calls `https://api.example.com/users?id=7`.``
   - Right: the URL as it was written, since rule 13 says that a URL is never renamed.
   - Got: `https://api.example.com/people?key=7`, an address that doesn't exist. If the heir has no
     such parameter, the whole text is dropped as `not_inherited`.
   - Rule 13's "never the cause of a `doubtful_name`" fails too. With `path` renamed to `file`,
     `https://x.org/path` gets that warning in a caption, in a note, or as a link's label.
   - README.md only promises this of a link's URL. If that's all that was meant, rule 13 says too
     much, and the silent rename belongs in the list below.
2. **`rustdoc` shows `--` and `...` in prose as other characters,** with no warning. This was seen
   in the pages of rustdoc 1.95.
   - Right: the text as it was written, since README.md says that anything else that looks like
     markup is escaped, and that a bare address shows itself.
   - The summary `Pass --force to overwrite.` is shown as `Pass –force to overwrite.`
   - `See https://xn--mnchen-3ya.de/compare/v1...v2` is shown as
     `https://xn–mnchen-3ya.de/compare/v1…v2`, though the link goes to the right place. In a
     reference's note there's no link, so the wrong address is all that a reader has.

### For the owner to decide
Each of these follows a stated rule or looks deliberate, but can mislead a reader with no warning.
1. **Inline code loses the spaces at its ends.** ``Joins with `, ` by default.`` comes out as
   ``Joins with `,` by default.`` in every preset, which names the wrong separator. Code that's one
   space is shown as plain words, backticks and all.
2. **Numbers in a list are rewritten.** `1. failed⏎2. misuse⏎127. not found` gives
   `3. not found`. In `1. If it's gone, the status is⏎404. Try again.` the 404 becomes `2.`
3. **Part of a file name, a header or a term is renamed.** With `content` to `body` and `data` to
   `payload`, the inherited `` `content-type` `` and `` `data.json` `` become `body-type` and
   `payload.json`. With `date` to `day`, the term `` `date-time` `` becomes `day-time`, and isn't
   spelled.
4. **A parameter keeps a term from being spelled** (the open question in NOTES.md). With a parameter
   `date`, its text ``A `date-time`.`` stays as it is. With one called `string`, C# writes
   ``A `string`.`` as a `<paramref>`.
5. **`rustdoc` hides lines of an example that has no language.** `# install it⏎make⏎## next` is
   shown as `make⏎# next`, and as Rust.
6. **A fence with more than a language swaps code and prose.** After an opening line such as
   ```` ```python title="a.py" ````, the code is run into one paragraph. Its closing fence then
   opens a block, which holds the prose and all of the next block.
7. **An unindented code block ends a numbered list for good.** After `1. Install:` and such a block,
   the next two steps become one paragraph, `2. Run it. 3. Stop it.`
8. **A bare address takes in what touches it.** `'https://x.org/b'` and `[https://x.org/c]` link to
   `…/b'` and `…/c]`. In `详见https://x.org/a。然后调用它。` the link takes the next sentence too.
9. **In Javadoc, a reference's note replaces its symbol.** `String#length()` with the note
   `for the size` is shown as just "for the size", which links to it.
