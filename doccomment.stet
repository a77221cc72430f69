// Renders structured documentation as a source comment. It checks the documentation against the
// signature, and inherits what's missing from the declarations that this one implements.

pub module

import ./conventions { Convention, Part }
import ./src/declarations
import ./src/forms
import ./src/inheritance
import ./src/layouts
import ./src/outline
import ./src/reports
import ./src/sections

pub type Declaration = declarations.Declaration
pub type Signature = declarations.Signature
pub type Parameter = declarations.Parameter
pub type Docs = declarations.Docs
pub type Example = declarations.Example
pub type Reference = declarations.Reference
pub type Target = declarations.Target
pub type Topic = declarations.Topic
pub type Layout = layouts.Layout
pub type Warning = reports.Warning
pub type Problem = reports.Problem

pub data Comment {
  // Whole lines, each ending in "\n". It's empty if there's nothing to say.
  text: Text,
  warnings: List<Warning>,
}

// Returns a declaration's comment, wrapped, in the first of the convention's forms that's safe.
pub fn render(
  declaration: Declaration,
  convention: Convention,
  layout: Layout = Layout {},
) -> Comment fails Problem {
  // Rule 1: the text is one whole comment.
  claim if succeeds and result.text != "" {
    any form in convention.forms { forms.is_sealed(result.text, form) }
  }

  // What was written for this declaration, with what it inherits.
  spec docs = inheritance.complete(declaration).docs

  // Rule 7: there's a warning for each part that's undocumented, and for any text that's left out.
  claim if succeeds {
    every topic: Topic {
      if outline.is_required(topic, declaration.signature) and not outline.is_written(topic, docs) {
        result.warnings.has(:undocumented(topic))
      }
    }
  }

  claim if succeeds {
    every topic: Topic {
      if outline.is_written(topic, declaration.docs) {
        match outline.place_of(topic, declaration.signature) {
          some((part, _)) =>
            convention.sections.has(part) or result.warnings.has(:no_section(topic))
          none => result.warnings.has(:not_in_signature(topic))
        }
      }
    }
  }

  if not layout.indent.bytes.all(byte => byte is ' ' | '\t') { fail :bad_indent }
  signature = declaration.signature
  outline.check_names(signature, declaration.docs)
  for ancestor in inheritance.ancestors(declaration) {
    outline.check_names(ancestor.signature, ancestor.docs)
  }

  completed = inheritance.complete(declaration)
  proof inheritance.still_written(declaration.docs, completed.docs)
  body = sections.write(signature, completed.docs, convention)
  warnings = outline.missing(signature, completed.docs)
    + outline.unmatched(signature, completed.docs)
    + without_section(signature, completed.docs, convention)
    + completed.warnings
    + body.warnings

  if body.blocks.is_empty() { return Comment { text: "", warnings } }
  text = layouts.first_safe(body.blocks, convention.forms, layout) else fail :no_safe_form
  Comment { text, warnings }
}

fn without_section(signature: Signature, docs: Docs, convention: Convention) -> List<Warning> {
  claim every topic: Topic {
    if outline.is_written(topic, docs) and outline.place_of(topic, signature) is some((part, _)) {
      convention.sections.has(part) or result.has(:no_section(topic))
    }
  }

  var warnings = List<Warning>()
  for index, part in Part.all {
    invariant every topic: Topic {
      if outline.is_written(topic, docs)
          and outline.place_of(topic, signature) is some((home, _))
          and Int(home) < index {
        convention.sections.has(home) or warnings.has(:no_section(topic))
      }
    }

    if convention.sections.has(part) { continue }
    warnings.append(
      outline.entries(part, signature, docs).map(entry => Warning.no_section(entry.topic))
    )
  }

  warnings
}
