// A program that has to prove its own guards can make a matrix.

must only panic explicitly

import interactions { Definition, Rule, RuleSet, Tag }

fn main() {
  definition = Definition {
    outcomes: ["caution"],
    tags: [Tag { name: "fuel" }],
    rules: [Rule { name: "fumes", first: "fuel", second: "fuel", outcome: "caution" }],
  }

  make_matrix(definition)
}

pub fn make_matrix(definition: Definition) { _ = RuleSet.new(definition).matrix([["fuel"]]) }
