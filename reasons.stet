// Says which rules apply to a pair, and which exceptions lift them.
import ./definition { Definition, Exception }
import ./meaning
import ./names { Names }
import ./numbering
import ./profiles { Profile }
import ./rulings { Actor, Rule, Ruling, any_severity }
import ./verdict { Verdict }

// One way in which a rule applies to a pair.
pub data Reason {
  rule: Text,
  // The rule's tags that the first item and the second item stand for.
  first_as: Text,
  second_as: Text,
  // What this rule would give if there were no others, and no exceptions.
  verdict: Verdict,
  // The exceptions that lift this way round. The rule stands if this is empty.
  lifted_by: List<Exception>,
}

// What it takes to turn the numbers in a rule back into names.
pub data Vocabulary { tags: read Names, outcomes: read Names, rules: read Names }

// What the user asked, by name. Only proofs read it.
pub spec data Question { given: Definition, a: List<Text>, b: List<Text> }

// Returns the reasons from the most severe to the mildest, and otherwise in the rules' order.
pub fn between(
  rules: [Rule],
  words: Vocabulary,
  first: Profile,
  second: Profile,
  asked: ProofOnly<Question>,
) -> List<Reason> {
  spec given = asked.given

  proved require asked.is_numbered_as(rules, words, first, second)
  claim never panics
  claim meaning.are_right_reasons(given, asked.a, asked.b, result)
  claim has_no_repeats(result) and is_worst_first(result)

  var found = List<Reason>()
  for number, rule in rules {
    invariant every each in found {
      any done in 0..number {
        each.rule == given.rules[done].name
          and meaning.is_reason(given, given.rules[done], asked.a, asked.b, each)
      }
    }

    invariant every done in 0..number {
      meaning.is_explained(given, given.rules[done], asked.a, asked.b, found)
    }

    invariant has_no_repeats(found)

    proof numbering.same_tags_fit(given, rules, asked.a, first.tags, number)
    proof numbering.same_tags_fit(given, rules, asked.b, second.tags, number)
    prove every each in found { each.rule != given.rules[number].name }
    if first.has(rule.tags.first) and second.has(rule.tags.second) {
      found.push(reason(rules, number, words, first, second, asked))
    }

    // A symmetric rule with one tag on both sides would only say the same again.
    if rule.is_unordered() { continue }
    if second.has(rule.tags.first) and first.has(rule.tags.second) {
      found.push(swapped(reason(rules, number, words, second, first, proof_only(asked.swapped()))))
    }
  }

  found.sort_by(each => -each.verdict.severity)
  found
}

// Describes a rule whose first tag is the actor's, and whose second is the target's.
fn reason(
  rules: [Rule],
  number: Size,
  words: Vocabulary,
  actor: Profile,
  target: Profile,
  asked: ProofOnly<Question>,
) -> Reason {
  spec given = asked.given

  proved require number < rules.size and asked.is_numbered_as(rules, words, actor, target)
  claim never panics
  claim meaning.is_forward(given.rules[number], result)
  claim (result.verdict.actor == :both) == (given.rules[number].direction == :symmetric)
  claim result.verdict.outcome == given.rules[number].outcome
  claim given.outcomes.get(result.verdict.severity) == result.verdict.outcome
  claim meaning.are_lifting(given, given.rules[number], asked.a, asked.b, result.lifted_by)

  rule = rules[number]
  name = words.rules.name(number)
  spec own = given.exceptions.filter(exception => exception.rule == given.rules[number].name)
  proof numbering.same_exceptions_lift(
    given, rules, asked.a, actor.tags, asked.b, target.tags, number,
  )
  prove every i, pair in rule.exceptions {
    own[i].rule == name
      and own[i].first == words.tags.name(pair.first)
      and own[i].second == words.tags.name(pair.second)
  }

  acting: Actor = if rule.direction == :symmetric { :both } else { :first }
  Reason {
    rule: name,
    first_as: words.tags.name(rule.tags.first),
    second_as: words.tags.name(rule.tags.second),
    verdict: verdict.of(Ruling { severity: rule.severity, actor: acting }, words.outcomes),
    lifted_by: rule.exceptions
      .filter(pair => rule.is_lifted_by(pair, actor, target))
      .map(pair => Exception {
        rule: name,
        first: words.tags.name(pair.first),
        second: words.tags.name(pair.second),
      }),
  }
}

fn swapped(given: Reason) -> Reason {
  Reason {
    ..given,
    first_as: given.second_as,
    second_as: given.first_as,
    verdict: given.verdict.swapped(),
  }
}

// The claims above are written in these terms, which are never compiled.

pub spec fn has_no_repeats(reasons: [Reason]) -> Bool {
  every j in 0..reasons.size {
    every i in 0..j {
      reasons[i].rule != reasons[j].rule
        or reasons[i].first_as != reasons[j].first_as
        or reasons[i].verdict.actor != reasons[j].verdict.actor
    }
  }
}

pub spec fn is_worst_first(reasons: [Reason]) -> Bool {
  every i in 1..reasons.size {
    reasons[i - 1].verdict.severity >= reasons[i].verdict.severity
  }
}

spec fn Question.swapped(self) -> Question { Question { given: @given, a: @b, b: @a } }

pub spec fn Question.is_numbered_as(
  self,
  rules: [Rule],
  words: Vocabulary,
  a: Profile,
  b: Profile,
) -> Bool {
  numbering.are_names_of(@given, words.tags, words.outcomes, words.rules)
    and numbering.stand_for(@given, rules, @a, a.tags, @b, b.tags, any_severity)
}
