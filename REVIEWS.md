# Reviews

## 2027-01-08, after spellings were added
All of this went through `render`, from a caller that isn't committed.
- 40,000 random declarations, full of lists, fences, links, odd spaces and spellings, gave the same
  comment and warnings whether their text was written or inherited. None panicked or was refused.
- 2,400 real Python docstrings were read back by test/readers in every preset but `jsdoc`. They only
  differed in control characters, as NOTES.md says, and in curly quotes and dashes, which that
  reader can't tell from rustdoc's own.
- Hand-written cases tried the limits that README.md and NOTES.md name, some of them through the
  real `rustdoc` and `javadoc`. README.md's three samples print what it says.
- Seven kinds of input with 20,000 and 80,000 links, terms, examples, errors or ancestors took time
  in proportion, and under a second.

JSDoc, Doxygen, Sphinx itself and the C# compiler weren't run.

### Bugs
1. **An inherited URL between backticks is renamed, with no warning.** In any preset, let
   `f(people, key)` implement `f(users, id)`, whose summary is
   ``Calls `https://api.example.com/users?id=7`.``
   - Right: the URL as it was written, since rule 13 says that a URL is never renamed.
   - Got: `https://api.example.com/people?key=7`, an address that doesn't exist. If the heir has no
     such parameter, the whole text is dropped as `not_inherited`.
   - Rule 13's "never the cause of a `doubtful_name`" fails too. With `path` renamed to `file`,
     `https://x.org/path` gets that warning in a caption, in a note, or as a link's label.
   - README.md only promises this of a link's URL. If that's all that was meant, rule 13 says too
     much, and the silent rename belongs in the list below.
2. **`rustdoc` shows `--` and `...` in prose as other characters,** with no warning. This was seen
   in the pages of rustdoc 1.95.
   - Right: the text as it was written, since README.md says that anything else that looks like
     markup is escaped, and that a bare address shows itself.
   - The summary `Pass --force to overwrite.` is shown as `Pass –force to overwrite.`
   - `See https://xn--mnchen-3ya.de/compare/v1...v2` is shown as
     `https://xn–mnchen-3ya.de/compare/v1…v2`, though the link goes to the right place. In a
     reference's note there's no link, so the wrong address is all that a reader has.

### For the owner to decide
Each of these follows a stated rule or looks deliberate, but can mislead a reader with no warning.
1. **Inline code loses the spaces at its ends.** ``Joins with `, ` by default.`` comes out as
   ``Joins with `,` by default.`` in every preset, which names the wrong separator. Code that's one
   space is shown as plain words, backticks and all.
2. **Numbers in a list are rewritten.** `1. failed⏎2. misuse⏎127. not found` gives
   `3. not found`. In `1. If it's gone, the status is⏎404. Try again.` the 404 becomes `2.`
3. **Part of a file name, a header or a term is renamed.** With `content` to `body` and `data` to
   `payload`, the inherited `` `content-type` `` and `` `data.json` `` become `body-type` and
   `payload.json`. With `date` to `day`, the term `` `date-time` `` becomes `day-time`, and isn't
   spelled.
4. **A parameter keeps a term from being spelled** (the open question in NOTES.md). With a parameter
   `date`, its text ``A `date-time`.`` stays as it is. With one called `string`, C# writes
   ``A `string`.`` as a `<paramref>`.
5. **`rustdoc` hides lines of an example that has no language.** `# install it⏎make⏎## next` is
   shown as `make⏎# next`, and as Rust.
6. **A fence with more than a language swaps code and prose.** After an opening line such as
   ```` ```python title="a.py" ````, the code is run into one paragraph. Its closing fence then
   opens a block, which holds the prose and all of the next block.
7. **An unindented code block ends a numbered list for good.** After `1. Install:` and such a block,
   the next two steps become one paragraph, `2. Run it. 3. Stop it.`
8. **A bare address takes in what touches it.** `'https://x.org/b'` and `[https://x.org/c]` link to
   `…/b'` and `…/c]`. In `详见https://x.org/a。然后调用它。` the link takes the next sentence too.
9. **In Javadoc, a reference's note replaces its symbol.** `String#length()` with the note
   `for the size` is shown as just "for the size", which links to it.

## 2027-01-08, a second review of the same code
This looked where the review above didn't, again from a caller that isn't committed. Its two bugs
and nine gaps are still open.
- 100,000 random conventions, with odd wrappers, escapes and missing parts, never caused a panic or
  lost a word. About 4% of the calls were refused, and I didn't check why.
- 10,000 random trees of ancestors, three deep, gave the same text as a separate model of
  inheritance. The model had no examples, references or warnings.
- 3,000 summaries in which punctuation, code and links touch kept their spaces, and their marks for
  code and links, which test/readers doesn't fully compare. They were read from the pages of Javadoc
  17 and 25 and of rustdoc, by docutils, and from C#'s XML. Curly quotes were taken for straight.
- Hand-written cases tried Chinese, Japanese and Korean text, generic errors, Markdown that isn't
  supported, references that resolve, odd languages in `rustdoc --test`, and `gcc -Wall`.
- 8,000 parameters with hyphens in their names, 40,000 links with no space between them, and 40,000
  items that each hold a list took about a second each, or less.

JSDoc, Doxygen, Sphinx itself and the C# compiler weren't run.

### Bugs
1. **In Chinese, Japanese or Korean text, an old name gets no warning.** In `rustdoc`, let
   `f(dst, src)` implement `f(src, dst)`, whose summary is `把src复制到dst。` ("Copies src to dst.").
   - Right: `doubtful_name` for `src` and for `dst`, as the English sentence gets. README.md says
     that bare words are left alone "with a warning if they have an old name", and NOTES.md says so
     of an old name that's left anywhere. These languages need no space next to a name.
   - Got: the same sentence and no warning, so the comment says that the copy goes the wrong way.
   - `最大count個の要素を返す。` gets none when the heir has no parameters, and nor does
     `count가 0이면 실패한다.` when `count` is now `limit`. An example's `// 返回n个` gets none either.
2. **An error that's a type parameter can inherit another error's text, with no warning.** In
   `javadoc`, let `<X, E> f() throws X, E` implement `<E, X> f() throws E, X`. The ancestor says
   that the type `E` is "What reading throws." and `X` "What writing throws.", and that the error
   `E` is thrown "If reading fails." and `X` "If writing fails."
   - Right: `@throws X If reading fails.`, or at least a warning. Type parameters are matched by
     position, so the heir's `X` is the ancestor's `E`.
   - Got: a comment that contradicts itself, with `@param <X> What reading throws.` and
     `@throws X If writing fails.`
   - A plain rename is more likely, and less harmful. If `<E> f() throws E` implements
     `<X> f() throws X`, the error's text isn't inherited, and it's called `undocumented`.

### For the owner to decide
None of these gives a warning.
1. **A name after a digit or `$` is passed over.** With `f(n, m)` implemented by `f(m, n)`, the
   inherited `` `2n + m` `` becomes `2n + n`. With `name` to `who`, `` `$name` `` stays while
   `` `${name}` `` is renamed. `2n` may be a JavaScript number, but a warning would suit both.
2. **A link may run a script.** `[x](javascript:alert(1))` is a link in every preset, which matters
   if the schema is someone else's. Code that's outside backticks can become a link too:
   `handlers[i](std::move(x))` is written as "handlers" and a link "i", and the rest isn't shown.
3. **Indented code, `~~~` blocks and tables are run into one paragraph.** The indented lines
   `rm -r build  # old files⏎make` become `rm -r build # old files make`.
4. **A fence on an item's own line puts the next step in a code block.** After ```` 1. ```sh ````,
   the code is prose, and its closing fence opens a block that holds step 2 and that step's code.
5. **A wrapped sum loses its sign.** `At most the length⏎- 1 of it, times width⏎* height.` becomes
   two bullets, "1 of it, times width" and "height." README.md does warn of this.
6. **Chinese and Japanese aren't wrapped,** since a run with no spaces is one word. A paragraph of
   136 characters is one line of 276 columns, at a width of 80.
7. **A `doxygen` comment can stop a build that uses `gcc -Wall -Werror`.** The code
   `make \⏎  src/*.c` has `/*`, so it's written with `///`. GCC then reports a "multi-line comment"
   at the backslash. No code is swallowed.
8. **`sphinx` code is shown without its tabs.** docutils reads `all:⏎⇥cc a.c` with spaces, which
   `make` refuses. Their number depends on where the block stands, so a tab and eight spaces needn't
   line up.
