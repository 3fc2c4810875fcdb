// Decides what happens when two tagged things meet, checks groups for pairs that must be kept
// apart, and places a delivery among them.
//
// An item is the list of its tags' names. Each call fails with a Problem if it's given a name that
// the definition doesn't have, since ignoring a misspelled tag would make its item look harmless.
//
// A call's claims are its promises. The lemmas that they cite after `by` are in proofs/.

pub module

must only panic explicitly

part proofs/interactions

import ./classes { Classes }
import ./definition
import ./groups
import ./hierarchy { Hierarchy, has_own_tag, has_parent_too }
import ./matrix
import ./meaning
import ./names { Names }
import ./numbering
import ./obstacles
import ./pairs
import ./placing
import ./plan_meaning
import ./plans
import ./profiles { Profile, is_nondecreasing }
import ./proofs/plans as plan_proofs
import ./reasons
import ./rule_meaning { is_right_ruling }
import ./rulebook { Rulebook }
import ./rulings { any_severity }
import ./stock { Stock }
import ./verdict { ruling_in }

pub type Definition = definition.Definition
pub type Tag = definition.Tag
pub type Rule = definition.Rule
pub type Exception = definition.Exception
pub type Direction = definition.Direction
pub type Problem = definition.Problem
pub type NameKind = definition.NameKind
pub type Verdict = verdict.Verdict
pub type Actor = rulings.Actor
pub type Reason = reasons.Reason
pub type Matrix = matrix.Matrix
pub type Clash = groups.Clash
pub type Amount = plans.Amount
pub type DeliveredItem = plans.DeliveredItem
pub type Group = plans.Group
pub type NewGroups = plans.NewGroups
pub type Plan = plans.Plan
pub type Placement = plans.Placement
pub type Obstacle = plans.Obstacle
pub type Member = plans.Member

// A definition that has been checked and indexed. It never changes.
pub type RuleSet {
  // What `new` was given. Only claims read it, and it takes no memory.
  pub readonly given: ProofOnly<Definition>,
  hierarchy: Hierarchy,
  outcomes: Names,
  rule_names: Names,
  book: Rulebook,
}
  claim @hierarchy.tags == @given.tags and @book.tag_count() == @given.tags.size
  claim numbering.are_names_of(@given, @hierarchy.names, @outcomes, @rule_names)
  claim numbering.are_rules_of(@given, @given.exceptions, @book.rules)

pub fn RuleSet.new(given: Definition) -> RuleSet fails Problem {
  claim never panics
  claim terminates
  claim succeeds == meaning.is_valid(given)
  claim if succeeds { result.given == given }

  hierarchy = Hierarchy.new(given.tags)
  outcomes = Names.new(:outcome, given.outcomes)
  rule_names = Names.new(:rule, given.rules.map(rule => rule.name))
  rules = numbering.rules_of(given, hierarchy.names, outcomes, rule_names)
  RuleSet {
    given: proof_only(given),
    hierarchy,
    outcomes,
    rule_names,
    book: Rulebook.new(rules, given.tags.size),
  }
}

// Returns what happens when the two items meet, or none if no rule stands between them.
pub fn RuleSet.resolve(self, first: [Text], second: [Text]) -> Verdict? fails Problem {
  claim never panics
  claim terminates
  claim succeeds == (@knows(first) and @knows(second))

  // The most severe rule that applies wins, unless an exception names it.
  claim if succeeds { meaning.is_right_verdict(@given, first, second, result) } by {
    verdict_holds_by_name(self, first, second, result)
  }

  // The same by number, which is how the other calls' proofs compare their answers with this one.
  claim if succeeds {
    @tags_of(first, any_severity) returns a
      and @tags_of(second, any_severity) returns b
      and is_right_ruling(@book.rules, a, b, ruling_in(result))
  }

  claim if succeeds and result is some(found) { found.outcome == @outcomes.name(found.severity) }

  ruling = try pairs.decide(@book, @profile_of(first), @profile_of(second))
  verdict.of(ruling, @outcomes)
}

// Returns each way in which a rule applies to the two items, most severe first. That includes rules
// that lose, and those that an exception lifts.
pub fn RuleSet.explain(self, first: [Text], second: [Text]) -> List<Reason> fails Problem {
  claim never panics
  claim terminates
  claim succeeds == (@knows(first) and @knows(second))

  claim if succeeds { meaning.are_right_reasons(@given, first, second, result) }
  claim if succeeds {
    reasons.has_no_repeats(result) and reasons.is_worst_first(result)
  }

  words = reasons.Vocabulary { tags: @hierarchy.names, outcomes: @outcomes, rules: @rule_names }
  reasons.between(
    @book.rules,
    words,
    @profile_of(first),
    @profile_of(second),
    proof_only(reasons.Question { given: @given, a: first, b: second }),
  )
}

// Works out every pair of these items at once, for lookups that take constant time.
pub fn RuleSet.matrix(self, items: [List<Text>]) -> Matrix fails Problem {
  claim never panics except [too_many_outcomes]
  claim terminates
  claim succeeds == items.all(item => @knows(item))

  // The matrix gives the same answer as the rules for every pair.
  claim if succeeds {
    result.item_count() == items.size and every i in 0..items.size {
      every j in 0..items.size {
        if result.between(i, j) returns found and @resolve(items[i], items[j]) returns expected {
          found == expected
        }
      }
    }
  }

  claim if succeeds {
    every i in 0..items.size {
      every j in 0..items.size {
        meaning.is_right_verdict(@given, items[i], items[j], result.between(i, j))
      }
    }
  } by {
    verdict_holds_by_name(self, items[i], items[j], result.between(i, j))
  }

  if @outcomes.all.size > classes.max_outcomes { too_many_outcomes(self) }
  matrix.of(Classes.new(@book, @tags_of_each(items, any_severity)), @outcomes)
}

// As a `require`, this limit would be for each importer to prove.
fn too_many_outcomes(rules: RuleSet) -> never {
  proved require rules.given.outcomes.size > 1_431_655_765  // The README promises this many.

  panic("a matrix takes {classes.max_outcomes} outcomes, and not {rules.outcomes.all.size}")
}

// Returns each pair in the group whose outcome is `at_least` or a worse one, once, in order of
// their positions. An item isn't paired with itself, but it is with an equal one.
pub fn RuleSet.clashes(self, group: [List<Text>], at_least: Str) -> List<Clash> fails Problem {
  claim never panics
  claim terminates
  claim succeeds == (@outcomes.all.has(at_least) and group.all(item => @knows(item)))

  // Each clash has the pair's own verdict, none is missed, and none is repeated.
  claim if succeeds {
    every clash in result {
      clash.first < clash.second < group.size
        and clash.verdict.severity >= @outcomes.number(at_least)
        and if @resolve(group[clash.first], group[clash.second]) returns found {
          found == clash.verdict
        }
    }
  } by {
    resolve_gives_the_clash(self, group[clash.first], group[clash.second], at_least)
  }

  claim if succeeds {
    every j in 0..group.size {
      every i in 0..j {
        if @resolve(group[i], group[j]) returns some(found)
            and found.severity >= @outcomes.number(at_least) {
          any clash in result { clash.first == i and clash.second == j }
        }
      }
    }
  } by {
    resolve_gives_the_clash(self, group[i], group[j], at_least)
  }

  claim if succeeds {
    every i in 1..result.size {
      (result[i - 1].first, result[i - 1].second) < (result[i].first, result[i].second)
    }
  }

  // By the definition, a pair is listed just when a rule that's severe enough stands between them.
  claim if succeeds {
    every j in 0..group.size {
      every i in 0..j {
        meaning.must_part(@given, group[i], group[j], meaning.severity_of(@given, at_least))
          == any clash in result { clash.first == i and clash.second == j }
      }
    }
  } by {
    clash_holds_by_name(self, group[i], group[j], at_least)
  }

  limit = @outcomes.number(at_least)
  groups.clashes(@book, @tags_of_each(group, limit), limit, @outcomes)
}

// Returns the positions of the groups in which the newcomer would clash with nobody, in order. It
// doesn't look for clashes that a group already has.
pub fn RuleSet.joinable_groups(
  self,
  newcomer: [Text],
  existing: [List<List<Text>>],
  at_least: Str,
) -> List<Size> fails Problem {
  claim never panics
  claim terminates
  claim succeeds
    == (@outcomes.all.has(at_least)
      and @knows(newcomer)
      and existing.all(group => group.all(item => @knows(item))))

  // A group is offered just when no rule that's severe enough stands between the newcomer and a
  // member.
  claim if succeeds {
    every at in result { at < existing.size }
  }

  claim if succeeds {
    every at, group in existing {
      result.has(at)
        == meaning.can_join(@given, newcomer, group, meaning.severity_of(@given, at_least))
    }
  } by {
    joining_holds_by_name(self, newcomer, group, @outcomes.number(at_least))
  }

  claim if succeeds {
    every i in 1..result.size { result[i - 1] < result[i] }
  }

  limit = @outcomes.number(at_least)
  profile = Profile.of(@tags_of(newcomer, limit))
  groups.joinable(@book, profile, existing, limit, group => @tags_of_each(group, limit))
}

// Plans a whole delivery. The items that clash with the most others go first, and each takes the
// first group where it has room and clashes with nobody, or else opens a new one, or else is left
// over. A cleverer plan may need fewer groups, or leave less over.
//
// `lots` has a label for each delivered item, or "" for one that's in no lot. At the first of its
// items' turns, a lot is placed whole if it can be, and otherwise its labels are ignored. They
// aren't a field of DeliveredItem, since a new field would break callers' patterns for that record.
pub fn RuleSet.place(
  self,
  delivery: [DeliveredItem],
  existing: [Group],
  new_groups: NewGroups,
  at_least: Str,
  lots: [Text] = [],
) -> Plan fails Problem {
  spec asked = plan_meaning.Request {
    given: @given,
    delivery,
    existing,
    new_groups,
    limit: meaning.severity_of(@given, at_least),
    labels: lots,
  }

  require lots.is_empty() or lots.size == delivery.size
  claim never panics
  claim terminates
  claim succeeds
    == (@outcomes.all.has(at_least)
      and delivery.all(item => @knows(item.tags))
      and existing.all(group => group.members.all(item => @knows(item))))

  claim if succeeds {
    plan_meaning.adds_no_clash(asked, result) and plan_meaning.rooms_add_up(asked, result)
  }

  claim if succeeds {
    plan_meaning.is_complete(asked, result) and plan_meaning.leaves_only_misfits(asked, result)
  }

  claim if succeeds { plan_meaning.has_right_obstacles(asked, result) }
  claim if succeeds { plan_meaning.keeps_lots_together(asked, result) }

  limit = @outcomes.number(at_least)
  items = delivery.map(item => @tags_of(item.tags, limit))
  members = existing.map(group => @tags_of_each(group.members, limit))
  stock = Stock.new(@book, items, members, limit)
  job = placing.Job { stock, delivery, existing, new_groups, labels: lots }
  layout = placing.lay_out(job)
  spec finished = layout
  plan = Plan {
    placements: obstacles.placements(stock, delivery, layout, @outcomes),
    rooms_left: layout.rooms,
  }

  proof plan_proofs.same_plan(asked, items, members, job, finished, plan)
  plan
}

fn RuleSet.profile_of(self, item: [Text]) -> Profile fails Problem {
  Profile.of(@tags_of(item, any_severity))
}

fn RuleSet.tags_of_each(self, items: [List<Text>], limit: Size) -> List<List<Size>> fails Problem {
  claim succeeds == items.all(item => @knows(item))
  claim if succeeds {
    result.size == items.size and every i, item in items {
      numbering.are_tags_of(@given, @book.rules, item, result[i], limit)
        and is_nondecreasing(result[i])
    }
  }

  claim if succeeds {
    result.size == items.size
      and every i in 0..items.size { @tags_of(items[i], limit) returns tags and result[i] == tags }
  }

  items.map(item => @tags_of(item, limit))
}

// Returns the tags that the item has or inherits, as far as rules of at least this severity care.
fn RuleSet.tags_of(self, item: [Text], limit: Size) -> List<Size> fails Problem {
  claim succeeds == @knows(item)
  claim if succeeds {
    numbering.are_tags_of(@given, @book.rules, item, result, limit) and is_nondecreasing(result)
  }

  @book.relevant(@hierarchy.with_ancestors(item), limit)
}

// Whether all of the item's tags are in the definition.
pub spec fn RuleSet.knows(self, item: [Text]) -> Bool { meaning.are_declared(@given.tags, item) }

// Swapping the two items swaps their roles and changes nothing else.
pub proof fn swapping_only_swaps_roles(rules: RuleSet, a: [Text], b: [Text]) {
  claim if rules.resolve(a, b) returns forward and rules.resolve(b, a) returns backward {
    match (forward, backward) {
      (none, none) => true
      (some(one), some(other)) => one.outcome == other.outcome
        and one.severity == other.severity
        and (one.actor == :first) == (other.actor == :second)
        and (one.actor == :second) == (other.actor == :first)
        and one.swapped() == other
      else => false
    }
  }
}

// A hazard that the user wrote down, and made no exception to, is never played down. This is worded
// without meaning.stet, so that a slip there can't hide one.
pub proof fn no_hazard_is_played_down(
  given: Definition,
  rule: Rule,
  kind: Tag,
  a: [Text],
  b: [Text],
) {
  require given.rules.has(rule)
    and every exception in given.exceptions { exception.rule != rule.name }
  require a.has(rule.first)
    or (given.tags.has(kind) and a.has(kind.name) and kind.parents.has(rule.first))
  require b.has(rule.second)
  claim if RuleSet.new(given) returns rules and rules.resolve(a, b) returns answer {
    answer is some(found) and given.outcomes[..found.severity + 1].has(rule.outcome)
  }

  // The items have the rule's tags, so it stands.
  has_own_tag(given.tags, b, rule.second)
  has_own_or_parent_tag(given.tags, a, kind, rule.first)
  verdict_is_no_milder(given, rule, a, b)
}

// An exception never hides a way round of a rule that it doesn't fit, whatever other tags the items
// have. Of meaning.stet, this relies only on which tags an item has.
pub proof fn no_way_round_is_hidden(given: Definition, rule: Rule, a: [Text], b: [Text]) {
  require given.rules.has(rule) and meaning.meet(given.tags, rule.first, rule.second, a, b)
  require every exception in given.exceptions {
    if exception.rule == rule.name {
      not meaning.meet(given.tags, exception.first, exception.second, a, b)
        and if rule.direction == :symmetric and rule.first == rule.second {
          not meaning.meet(given.tags, exception.first, exception.second, b, a)
        }
    }
  }

  claim if RuleSet.new(given) returns rules and rules.resolve(a, b) returns answer {
    answer is some(found) and given.outcomes[..found.severity + 1].has(rule.outcome)
  }

  verdict_is_no_milder(given, rule, a, b)
}
