// Tries the renaming of inherited mentions, and the warnings about it.
import doccomment { Comment, Declaration, Docs, Signature }
import doccomment/presets { javadoc }
import ./helpers { taking }

test "a name that's both a parameter's and a type parameter's means the parameter" {
  ancestor = Declaration {
    signature: Signature { ..taking(["T"]), type_parameters: ["T"] },
    docs: Docs {
      summary: "Uses `T`.",
      type_parameters: Map.of_pairs([("T", "Its type.")]),
      parameters: Map.of_pairs([("T", "The value.")]),
    },
  }

  signature = Signature { ..taking(["item"]), type_parameters: ["U"] }
  text = """
    /**
     * Uses \{@code item}.
     *
     * @param <U> Its type.
     * @param item The value.
     */

    """

  expect doccomment.render(Declaration { signature, implements: [ancestor] }, javadoc())
    == Comment { text, warnings: [] }
}
