// Tries old names in Chinese, Japanese and Korean text, where no space need part two words.
import doccomment { Docs, Example }
import doccomment/presets { rustdoc }
import ./helpers { content, implementing }

test "a swap gets two warnings in Chinese, as it does in English" {
  summary = each("把src复制到dst。", "Copies src to dst.")
  heir = implementing(["dst", "src"], ["src", "dst"], Docs { summary })
  expect content(heir, rustdoc())[0] == summary
  expect doccomment.render(heir, rustdoc()).warnings
    == [:doubtful_name(:summary, "src"), :doubtful_name(:summary, "dst")]
}

test "an old name that touches Han, kana or Hangul is left alone, with a warning" {
  (summary, old_name, name) = each(
    ("count가 0이면 실패한다.", "count", "limit"),
    ("最大count個の要素を返す。", "count", "limit"),
    ("ユーザーcountを返す。", "count", "limit"),
    ("`返回count个`", "count", "limit"),
    ("最多返回数量个。", "数量", "上限"),
  )

  heir = implementing([name], [old_name], Docs { summary })
  expect content(heir, rustdoc())[0] == summary
  expect doccomment.render(heir, rustdoc()).warnings == [:doubtful_name(:summary, old_name)]
}

test "so is one in an example's code" {
  docs = Docs { summary: "S.", examples: [Example { code: "// 返回count个" }] }
  comment = doccomment.render(implementing(["limit"], ["count"], docs), rustdoc())
  expect comment.text.lines().has("/// // 返回count个")
  expect comment.warnings == [:doubtful_name(:example(0), "count")]
}

test "part of a longer word or name is still no old name" {
  summary = each("返回discount个。", "返回counts个。", "返回max-count个。")
  heir = implementing(["limit", "max-count"], ["count", "max-count"], Docs { summary })
  expect content(heir, rustdoc())[0] == summary
  expect doccomment.render(heir, rustdoc()).warnings.is_empty()
}
