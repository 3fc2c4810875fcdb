// Definitions that several test files share.
import interactions { Actor, Definition, Exception, Rule, Tag, Verdict }

pub fn symmetric(first: Str, second: Str, outcome: Str) -> Rule {
  Rule { name: "{first} with {second}", first, second, outcome }
}

pub fn one_way(first: Str, second: Str, outcome: Str) -> Rule {
  Rule { name: "{first} on {second}", first, second, outcome, direction: :one_way }
}

pub fn warehouse() -> Definition {
  Definition {
    outcomes: ["caution", "separate", "isolate"],
    tags: [
      Tag { name: "acid" },
      Tag { name: "vinegar", parents: ["acid"] },
      Tag { name: "nitric acid", parents: ["acid", "oxidizer"] },
      Tag { name: "base" },
      Tag { name: "oxidizer" },
      Tag { name: "fuel" },
      Tag { name: "metal" },
      Tag { name: "food" },
      Tag { name: "smelly" },
      Tag { name: "sealed" },
    ],
    rules: [
      symmetric("acid", "base", "separate"),
      symmetric("oxidizer", "fuel", "isolate"),
      symmetric("fuel", "fuel", "caution"),
      one_way("acid", "metal", "separate"),
      one_way("smelly", "food", "caution"),
    ],
  }
}

pub fn warehouse_except(rule: Str, first: Str, second: Str) -> Definition {
  Definition { ..warehouse(), exceptions: [Exception { rule, first, second }] }
}

pub fn caution(actor: Actor) -> Verdict { Verdict { outcome: "caution", severity: 0, actor } }
pub fn separate(actor: Actor) -> Verdict { Verdict { outcome: "separate", severity: 1, actor } }
pub fn isolate(actor: Actor) -> Verdict { Verdict { outcome: "isolate", severity: 2, actor } }
