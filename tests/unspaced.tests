// Tries old names in Chinese, Japanese and Korean text, where no space need part two words.
import doccomment { Docs, Example, Topic, Warning }
import doccomment/presets { rustdoc }
import ./helpers { content, implementing }

test "a swap gets two warnings in Chinese, as it does in English" {
  summary = each("把src复制到dst。", "Copies src to dst.")
  heir = implementing(["dst", "src"], ["src", "dst"], Docs { summary })
  expect content(heir, rustdoc())[0] == summary
  expect doccomment.render(heir, rustdoc()).warnings
    == [:doubtful_name(:summary, "src"), :doubtful_name(:summary, "dst")]
}

test "an old name that touches Han, kana or Hangul is left alone, with a warning" {
  (summary, old_name, name) = each(
    ("count가 0이면 실패한다.", "count", "limit"),
    ("最大count個の要素を返す。", "count", "limit"),
    ("ユーザーcountを返す。", "count", "limit"),
    ("`返回count个`", "count", "limit"),
    ("最多返回数量个。", "数量", "上限"),
  )

  heir = implementing([name], [old_name], Docs { summary })
  expect content(heir, rustdoc())[0] == summary
  expect doccomment.render(heir, rustdoc()).warnings == [:doubtful_name(:summary, old_name)]
}

test "so is one in an example's code" {
  docs = Docs { summary: "S.", examples: [Example { code: "// 返回count个" }] }
  comment = doccomment.render(implementing(["limit"], ["count"], docs), rustdoc())
  expect comment.text.lines().has("/// // 返回count个")
  expect comment.warnings == [:doubtful_name(:example(0), "count")]
}

test "part of a longer word or name is still no old name" {
  summary = each("返回discount个。", "返回counts个。", "返回max-count个。")
  heir = implementing(["limit", "max-count"], ["count", "max-count"], Docs { summary })
  expect content(heir, rustdoc())[0] == summary
  expect doccomment.render(heir, rustdoc()).warnings.is_empty()
}

table Glyph      | written: Str | parts_words: Bool {
  latin          | "n"          | false
  accented       | "é"          | false
  thai           | "ก"          | false
  han            | "数"         | true
  rare_han       | "𠮷"         | true
  repeat_mark    | "々"         | true
  hiragana       | "の"         | true
  katakana       | "ユ"         | true
  long_vowel     | "ー"         | true
  narrow_voicing | "ﾞ"          | true
  hangul         | "가"         | true
}

type Name = List<Glyph> where 1 <= it.size <= 3

fn written(glyphs: [Glyph]) -> Text { glyphs.map(glyph => glyph.written).join("") }

fn has_word(text: [Glyph], name: [Glyph]) -> Bool {
  for start in 0..=text.size - name.size {
    end = start + name.size
    if text[start..end] == name
        and (start == 0 or text[start - 1].parts_words or text[start].parts_words)
        and (end == text.size or text[end - 1].parts_words or text[end].parts_words) {
      return true
    }
  }

  false
}

test "there's a warning for just the old names that start and end where a word may" (
  names: List<Name>,
  before: List<Glyph>,
  after: List<Glyph>,
) {
  // The text is longer than any one name that it has, so it's never a mention.
  glyphs = before + (names.first() else []) + after + [Glyph.han, :han, :han, :han]
  text = written(glyphs)
  (topic, docs) = each(
    (Topic.summary, Docs { summary: text }),
    (Topic.summary, Docs { summary: "`{text}`" }),
    (Topic.summary, Docs { summary: "```\n{text}\n```" }),
    (Topic.example(0), Docs { summary: "S.", examples: [Example { code: text }] }),
  )

  old_names = Set.of(names.map(name => written(name))).keys()
  comment = doccomment.render(implementing([], old_names, docs), rustdoc())
  found = names.filter(name => has_word(glyphs, name))
  expect comment.text.contains(text)
  expect Set.of(comment.warnings)
    == Set.of(found.map(name => Warning.doubtful_name(topic, written(name))))
}

test "a name that isn't one word gets the warning that it gets in English" (
  before: Glyph,
  after: Glyph,
) {
  if not before.parts_words or not after.parts_words { return }
  name = each("max-size", "*args", "empty?", "最大-size", "**参数")
  (touching, spaced) = ("{before.written}{name}{after.written}", "the {name} of")
  (left, right) = each(("", ""), ("`", "`"))
  heir = implementing(["k"], [name], Docs { summary: left + touching + right })
  expect content(heir, rustdoc())[0].replace(`\`, "") == left + touching + right
  expect doccomment.render(heir, rustdoc()).warnings
    == doccomment.render(implementing(["k"], [name], Docs { summary: spaced }), rustdoc()).warnings
}
