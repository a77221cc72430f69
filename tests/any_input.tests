// Tries inputs of every kind, to find one that's refused without cause, or that causes a panic.
import doccomment { Declaration, Docs, Example, Layout, Reference, Signature }
import doccomment/conventions { Convention }
import ./helpers { each_preset }

test "a preset never refuses prose or code" (prose: Text, code: Text, width: u8) {
  docs = Docs {
    summary: prose,
    details: prose,
    deprecation: prose,
    examples: [Example { code, caption: prose }],
    references: [Reference { target: :url("http:{code}"), note: prose }],
  }

  expect not doccomment.render(Declaration { docs }, each_preset(), Layout { width }).text
    .is_empty()
}

test "no input and no convention causes a panic" (
  signature: Signature,
  docs: Docs,
  parent: Docs,
  convention: Convention,
  width: Size,
) {
  declaration = Declaration { signature, docs, implements: [Declaration { docs: parent }] }
  _ = doccomment.render(declaration, convention, Layout { width }) catch _ { return }
}
