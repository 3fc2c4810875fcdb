// The definitions, deliveries and answers that several test files share.
import interactions {
  Actor, Amount, Definition, DeliveredItem, Exception, Group, NewGroups, Rule, RuleSet, Tag,
  Verdict,
}

pub fn symmetric(first: Str, second: Str, outcome: Str) -> Rule {
  Rule { name: "{first} with {second}", first, second, outcome }
}

pub fn one_way(first: Str, second: Str, outcome: Str) -> Rule {
  Rule { name: "{first} on {second}", first, second, outcome, direction: :one_way }
}

// One symmetric rule, and a milder one that's one-way.
pub fn workshop() -> Definition {
  Definition {
    outcomes: ["caution", "separate"],
    tags: [Tag { name: "acid" }, Tag { name: "base" }, Tag { name: "metal" }],
    rules: [
      Rule { name: "heat", first: "acid", second: "base", outcome: "separate" },
      Rule {
        name: "rust",
        first: "acid",
        second: "metal",
        outcome: "caution",
        direction: :one_way,
      },
    ],
  }
}

// A hierarchy, under rules that overlap and tie.
pub fn warehouse() -> Definition {
  Definition {
    outcomes: ["caution", "separate", "isolate"],
    tags: workshop().tags + [
      Tag { name: "vinegar", parents: ["acid"] },
      Tag { name: "nitric acid", parents: ["acid", "oxidizer"] },
      Tag { name: "oxidizer" },
      Tag { name: "fuel" },
      Tag { name: "magnet" },
      Tag { name: "food" },
      Tag { name: "smelly" },
      Tag { name: "sealed" },
    ],
    rules: [
      symmetric("acid", "base", "separate"),
      symmetric("oxidizer", "fuel", "isolate"),
      symmetric("fuel", "fuel", "caution"),
      one_way("acid", "metal", "separate"),
      one_way("smelly", "food", "caution"),
    ],
  }
}

pub fn warehouse_except(rule: Str, first: Str, second: Str) -> Definition {
  Definition { ..warehouse(), exceptions: [Exception { rule, first, second }] }
}

// The warehouse's goods under the workshop's rules. Vinegar may meet a base, and magnets clash.
pub fn stockroom() -> RuleSet {
  RuleSet.new(Definition {
    ..workshop(),
    tags: warehouse().tags,
    rules: workshop().rules + [symmetric("magnet", "magnet", "separate")],
    exceptions: [Exception { rule: "heat", first: "vinegar", second: "base" }],
  })
}

pub fn item(tag: Str, size: Amount) -> DeliveredItem { DeliveredItem { tags: [tag], size } }

pub const no_new_groups = NewGroups { at_most: 0, room: 100 }

pub fn caution(actor: Actor) -> Verdict { Verdict { outcome: "caution", severity: 0, actor } }
pub fn separate(actor: Actor) -> Verdict { Verdict { outcome: "separate", severity: 1, actor } }
pub fn isolate(actor: Actor) -> Verdict { Verdict { outcome: "isolate", severity: 2, actor } }
