// Says which rules apply to a pair, and which exceptions lift them.
import ./definition { Exception }
import ./names { Names }
import ./rulebook { Actor, Profile, Rule, Ruling }
import ./verdict { Verdict }

// One way in which a rule applies to a pair.
pub data Reason {
  rule: Text,
  // The rule's tags that the first item and the second item stand for.
  first_as: Text,
  second_as: Text,
  // What this rule would give if there were no others, and no exceptions.
  verdict: Verdict,
  // The rule stands if this is empty.
  lifted_by: List<Exception>,
}

// What it takes to turn the numbers in a rule back into names.
pub data Vocabulary { tags: read Names, outcomes: read Names, rules: read Names }

// Returns the reasons from the most severe to the mildest, and otherwise in the rules' order.
pub fn between(rules: [Rule], words: Vocabulary, first: Profile, second: Profile) -> List<Reason> {
  var found = List<Reason>()
  for number, rule in rules {
    name = words.rules.name(number)
    if first.has(rule.tags.first) and second.has(rule.tags.second) {
      found.push(reason(rule, name, words, first, second))
    }

    // A symmetric rule with one tag on both sides would only say the same again.
    if rule.direction == :symmetric and rule.tags.first == rule.tags.second { continue }
    if second.has(rule.tags.first) and first.has(rule.tags.second) {
      found.push(swapped(reason(rule, name, words, second, first)))
    }
  }

  found.sort_by(each => -each.verdict.severity)
  found
}

// Describes a rule whose first tag is the actor's, and whose second is the target's.
fn reason(rule: Rule, name: Str, words: Vocabulary, actor: Profile, target: Profile) -> Reason {
  acting: Actor = if rule.direction == :symmetric { :both } else { :first }
  Reason {
    rule: name,
    first_as: words.tags.name(rule.tags.first),
    second_as: words.tags.name(rule.tags.second),
    verdict: verdict.of(Ruling { severity: rule.severity, actor: acting }, words.outcomes),
    lifted_by: rule.exceptions
      .filter(pair => rule.fits(pair, actor, target))
      .map(pair => Exception {
        rule: name,
        first: words.tags.name(pair.first),
        second: words.tags.name(pair.second),
      }),
  }
}

fn swapped(given: Reason) -> Reason {
  Reason {
    ..given,
    first_as: given.second_as,
    second_as: given.first_as,
    verdict: given.verdict.swapped(),
  }
}
