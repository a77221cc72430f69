import ./declarations { Docs, Parameter, Signature }

pub fn taking(names: [Text]) -> Signature {
  Signature { parameters: names.map(name => Parameter { name }) }
}

pub fn describing(parameters: [(Text, Text)]) -> Docs {
  Docs { parameters: Map.of_pairs(parameters) }
}
