// Matches an ancestor's names with its heir's by position, and says what becomes of each.

import unicode
import ./declarations { Signature }
import ./masking { MaskedCode }
import ./mentions { Mention, Names }
import ./word_edges

// What becomes of a name when the text that has it is inherited.
pub type Fate =
  | matched(Text)  // The heir has this name at that position. It may be the same name.
  | dropped        // The heir has no parameter at that position, or no name for it.
  | captured       // It wasn't a parameter, but it looks like one of the heir's.
  | stem           // It's an old name without its punctuation, as kwargs is of **kwargs.

// Any of the ancestor's names may also be one of the heir's, at the same position or another.
type Role { fate: Fate, is_heirs: Bool = false }

pub type Renaming { names: Names<Role> }

// What the heir calls the thing that has this name in the ancestor, or none if it has no such
// thing. A name that's both a parameter's and a type parameter's means the parameter.
pub spec fn current_name(name: Str, ancestor: Signature, heir: Signature) -> Text? {
  if ancestor.parameters.find_last_where(each => each.name == name) is some(position) {
    parameter = try heir.parameters.get(position)
    if parameter.name == "" { none } else { parameter.name }
  } else if ancestor.type_parameters.find_last_where(each => each == name) is some(position) {
    type_parameter = try heir.type_parameters.get(position)
    if type_parameter == "" { none } else { type_parameter }
  } else {
    name
  }
}

pub spec fn Renaming.new_name(self, name: Str) -> Text? {
  match @fate(name) {
    some(:matched(new_name)) => new_name
    some(:dropped) => none
    some(:captured | :stem) | none => name
  }
}

// Matches the parameters of two signatures by position, and likewise their type parameters.
pub fn Renaming.new(ancestor: Signature, heir: Signature) -> Renaming {
  claim every name: Text { result.new_name(name) == current_name(name, ancestor, heir) }

  var roles = Map<Text, Role>()
  for name in heir.type_parameters + heir.parameter_names() {
    invariant every other: Text { roles.get(other)?.fate is none | some(:captured) }

    roles[name] = Role { fate: :captured, is_heirs: true }
  }

  prove every name: Text {
    ancestor.parameter_names().find_last_where(each => each == name)
      == ancestor.parameters.find_last_where(each => each.name == name)
  }

  match_positions(edit roles, ancestor.type_parameters, heir.type_parameters)
  match_positions(edit roles, ancestor.parameter_names(), heir.parameter_names())
  add_stems(edit roles, ancestor.type_parameters + ancestor.parameter_names())
  Renaming { names: Names(roles) }
}

spec fn fate_by_position(name: Str, old_names: [Text], new_names: [Text]) -> Fate? {
  position = try old_names.find_last_where(each => each == name)
  if position < new_names.size and new_names[position] != "" {
    :matched(new_names[position])
  } else {
    :dropped
  }
}

fn match_positions(edit roles: Map<Text, Role>, old_names: [Text], new_names: [Text]) {
  claim every name: Text {
    roles.get(name)?.fate
      == (fate_by_position(name, old_names, new_names) else (old roles).get(name)?.fate)
  }

  for position, name in old_names {
    invariant every other: Text {
      roles.get(other)?.fate
        == (fate_by_position(other, old_names[..position], new_names)
          else (old roles).get(other)?.fate)
    }

    fate: Fate = if new_names.get(position) is some(new_name) and not new_name.is_empty() {
      :matched(new_name)
    } else {
      :dropped
    }

    roles.get_or_insert(name, Role { fate: :dropped }).fate = fate
  }
}

fn add_stems(edit roles: Map<Text, Role>, old_names: [Text]) {
  claim every name: Text {
    roles.get(name)?.fate == (old roles).get(name)?.fate
      or (not (old roles).has(name) and roles.get(name)?.fate == :stem)
  }

  for name in old_names {
    stem = unicode.trim_where(name, char => not word_edges.is_name_char(char))
    if is_outdated(roles, name) and not roles.has(stem) { roles[stem] = Role { fate: :stem } }
  }
}

fn is_outdated(roles: Map<Text, Role>, name: Str) -> Bool {
  match roles.get(name)?.fate {
    some(:matched(new_name)) => new_name != name
    some(:dropped | :stem) => true
    some(:captured) | none => false
  }
}

pub fn Renaming.fate(self, name: Str) -> read Fate? { @names.meanings.get(name)?.fate }

pub fn Renaming.is_ancestors(self, name: Str) -> Bool {
  @fate(name) is some(:matched(_) | :dropped)
}

pub fn Renaming.is_heirs(self, name: Str) -> Bool { @names.meanings.get(name)?.is_heirs else false }

pub fn Renaming.mentions_in(self, code: MaskedCode) -> List<Mention> { @names.mentions_in(code) }

// Returns the names in the text that were those of parameters, and no longer are theirs. Its
// addresses have to be masked already.
pub fn Renaming.old_names_in(self, masked: Str) -> List<Text> {
  @names.appearing_in(masked, name => is_outdated(@names.meanings, name)).keys()
}

// The same for an example's code or a code block's, which this masks.
pub fn Renaming.old_names_in_code(self, code: Str) -> List<Text> {
  @old_names_in(masking.mask_lines(code))
}
