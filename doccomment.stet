// Renders structured documentation as a source comment. It checks the documentation against the
// signature, and inherits what's missing from the declarations that this one implements.

pub module

import ./conventions { Convention, Part }
import ./src/declarations
import ./src/forms
import ./src/inheritance
import ./src/layouts
import ./src/outline
import ./src/reports
import ./src/sections

pub type Declaration = declarations.Declaration
pub type Signature = declarations.Signature
pub type Parameter = declarations.Parameter
pub type Docs = declarations.Docs
pub type Example = declarations.Example
pub type Reference = declarations.Reference
pub type Target = declarations.Target
pub type Topic = declarations.Topic
pub type Layout = layouts.Layout
pub type Warning = reports.Warning
pub type Problem = reports.Problem

pub data Comment {
  // Whole lines, each ending in "\n". It's empty if there's nothing to say.
  text: Text,
  warnings: List<Warning>,
}

// Returns a declaration's comment, wrapped, in the first of the convention's forms that's safe.
pub fn render(
  declaration: Declaration,
  convention: Convention,
  layout: Layout = Layout {},
) -> Comment fails Problem {
  // Rule 1: the text is one whole comment.
  claim if succeeds and result.text != "" {
    any form in convention.forms { forms.is_sealed(result.text, form) }
  }

  // What was written for this declaration, with what it inherits.
  spec docs = inheritance.complete(declaration).docs

  // Rule 2: the parameters' items follow one another in the signature's order, under its names.
  claim if succeeds {
    layouts.shows(
      result.text,
      sections.parameter_items(declaration.signature, docs, convention),
      convention.forms,
      layout.indent,
    )
  }

  // Rule 3: all that was written for this declaration is shown as if it had no ancestors.
  claim if succeeds {
    sections.shows_all(
      result.text, declaration.signature, declaration.docs, convention, layout.indent,
    )
  }

  // Rule 4: what's inherited is shown too, and is an ancestor's text, renamed by position.
  claim if succeeds {
    sections.shows_all(result.text, declaration.signature, docs, convention, layout.indent)
      and inheritance.is_own_or_inherited(docs, declaration, inheritance.ancestors(declaration))
  }

  // Rule 5: each example that has code keeps its lines.
  claim if succeeds and convention.sections.has(:examples) {
    sections.shows_examples(result.text, docs.examples, convention, layout.indent)
  }

  // So does each code block, if the convention describes them.
  claim if succeeds {
    sections.shows_code_blocks(result.text, declaration.signature, docs, convention, layout.indent)
  }

  // Rule 6: there's a warning for each part that's undocumented, and for any text that's left out.
  claim if succeeds {
    outline.warns_of_missing(result.warnings, declaration.signature, docs)
  }

  claim if succeeds {
    warns_of_omitted(result.warnings, declaration.signature, declaration.docs, convention)
  }

  // No warning about inherited text or altered code is lost.
  claim if succeeds {
    every warning in inheritance.complete(declaration).warnings { result.warnings.has(warning) }
  }

  claim if succeeds {
    sections.warns_of_altered(result.warnings, declaration.signature, docs, convention)
  }

  if not layout.indent.bytes.all(byte => byte is ' ' | '\t') { fail :bad_indent }
  signature = declaration.signature
  outline.check_names(signature, declaration.docs)
  for ancestor in inheritance.ancestors(declaration) {
    outline.check_names(ancestor.signature, ancestor.docs)
  }

  completed = inheritance.complete(declaration)
  body = sections.write(signature, completed.docs, convention)
  text = if body.blocks.is_empty() {
    ""
  } else {
    layouts.first_safe(body.blocks, convention.forms, layout) else fail :no_safe_form
  }

  proof layouts.shows_whole(text, body.blocks, convention.forms, layout.indent)
  proof sections.shows_body(
    text, body.blocks, signature, declaration.docs, completed.docs, convention, layout.indent,
  )

  warnings = all_warnings(signature, completed, convention, body.warnings)
  proof inheritance.still_written(declaration.docs, completed.docs)
  Comment { text, warnings }
}

spec fn warns_of_omitted(
  warnings: [Warning],
  signature: Signature,
  docs: Docs,
  convention: Convention,
) -> Bool {
  every topic: Topic {
    if outline.is_written(topic, docs) {
      match outline.place_of(topic, signature) {
        some((part, _)) => convention.sections.has(part) or warnings.has(:no_section(topic))
        none => warnings.has(:not_in_signature(topic))
      }
    }
  }
}

fn all_warnings(
  signature: Signature,
  completed: inheritance.Completed,
  convention: Convention,
  from_writing: [Warning],
) -> List<Warning> {
  claim outline.warns_of_missing(result, signature, completed.docs)
  claim warns_of_omitted(result, signature, completed.docs, convention)
  claim every warning in completed.warnings { result.has(warning) }
  claim every warning in from_writing { result.has(warning) }

  outline.missing(signature, completed.docs)
    + outline.unmatched(signature, completed.docs)
    + without_section(signature, completed.docs, convention)
    + completed.warnings
    + from_writing
}

fn without_section(signature: Signature, docs: Docs, convention: Convention) -> List<Warning> {
  claim every topic: Topic {
    if outline.is_written(topic, docs) and outline.place_of(topic, signature) is some((part, _)) {
      convention.sections.has(part) or result.has(:no_section(topic))
    }
  }

  var warnings = List<Warning>()
  for index, part in Part.all {
    invariant every topic: Topic {
      if outline.is_written(topic, docs)
          and outline.place_of(topic, signature) is some((home, _))
          and Int(home) < index {
        convention.sections.has(home) or warnings.has(:no_section(topic))
      }
    }

    if convention.sections.has(part) { continue }
    warnings.append(
      outline.entries(part, signature, docs).map(entry => Warning.no_section(entry.topic))
    )
  }

  warnings
}
