// Finds the pairs that have to be kept apart. Each item is the list of its tags' numbers, and
// `limit` is the lowest severity that counts as a clash.
import ./crowd { Crowd }
import ./definition { Problem }
import ./names { Names }
import ./pairs
import ./profiles { Profile, is_nondecreasing }
import ./roster { Roster }
import ./rows { Row }
import ./rule_meaning { are_below, is_right_ruling, must_part }
import ./rulebook { Rulebook }
import ./rulings { Rule, Ruling }
import ./subsets { is_strictly_increasing }
import ./verdict { Verdict, ruling_in }

// Two items that have to be kept apart, by their positions in the group. `first` is the lower.
pub data Clash { first: Size, second: Size, verdict: Verdict }

// An item that something clashes with, by its position.
data Opponent { at: Size, ruling: Ruling }

pub fn clashes(book: Rulebook, items: [List<Size>], limit: Size, outcomes: Names) -> List<Clash> {
  proved require are_below(book.rules, outcomes.all.size)
  proved require every item in items { is_nondecreasing(item) }
  claim never panics

  // Each clash is real, none is missed, and none is repeated.
  claim every clash in result { is_real(book.rules, items, limit, outcomes, clash) }
  claim has_all_before(book.rules, items, limit, result, items.size)
  claim is_in_order(result)

  roster = Roster.of(items)
  opponents = opponents_of_each(book, roster, limit)
  var found = List<Clash>()
  for first, kind in roster.kind_of {
    // The clashes so far are real, and come before any that this pass adds.
    invariant every clash in found {
      is_real(book.rules, items, limit, outcomes, clash) and clash.first < first
    }

    // Each pass adds all the clashes whose first item is this one.
    invariant has_all_before(book.rules, items, limit, found, first)

    // They stay in order.
    invariant is_in_order(found)

    // The item's opponents are in order. A project that has added the package needs this step.
    prove every i in 1..opponents[kind].size { opponents[kind][i - 1].at < opponents[kind][i].at }

    // None of them is missing. Such a project needs this one too.
    prove every second, other in items {
      if second > first and must_part(book.rules, items[first], other, limit) {
        any opponent in opponents[kind] { opponent.at == second }
      }
    } by {
      // The roster has the items' own tags.
      prove roster.tags(first) == items[first] and roster.tags(second) == other
    }

    for done, Opponent { at: second, ruling } in opponents[kind] {
      // The clashes so far are real, and come before any with this opponent or a later one.
      invariant every clash in found { is_real(book.rules, items, limit, outcomes, clash) }
      invariant every clash in found {
        clash.first < first
          or (clash.first == first and done > 0 and clash.second <= opponents[kind][done - 1].at)
      }

      // The earlier items' clashes are all still listed, and so are this one's so far.
      invariant has_all_before(book.rules, items, limit, found, first)
      invariant every opponent in opponents[kind][..done] {
        if opponent.at > first { lists(found, first, opponent.at) }
      }

      // The prover finds this by itself here, but not in a project that has added the package.
      invariant is_in_order(found)

      if second > first {
        found.push(Clash { first, second, verdict: verdict.of(ruling, outcomes) })
      }
    }
  }

  found
}

// Returns the items that each kind clashes with, in order, from its own first item on.
fn opponents_of_each(book: Rulebook, roster: Roster, limit: Size) -> List<List<Opponent>> {
  claim never panics
  claim result.size == roster.kinds.count()
  claim every first, kind in roster.kind_of {
    are_opponents(book.rules, roster, limit, first, result[kind])
  }

  profiles = roster.kinds.profiles
  crowd = Crowd.new(book, profiles, limit, askers: profiles)
  items_of = roster.items_of_each()
  var found = List<List<Opponent>>()
  for kind, profile in profiles {
    invariant found.size == kind
    invariant every first, done in roster.kind_of {
      if done < kind { are_opponents(book.rules, roster, limit, first, found[done]) }
    }

    opponents = opponents_in(crowd.row(profile), roster, items_of, items_of[kind].min() else 0)
    prove every first, own in roster.kind_of {
      if own == kind { are_opponents(book.rules, roster, limit, first, opponents) }
    }

    found.push(opponents)
  }

  found
}

// Returns the items that the row has a ruling for, in order, from `start` on.
fn opponents_in(row: Row, roster: Roster, items_of: [List<Size>], start: Size) -> List<Opponent> {
  proved require roster.has_items(items_of)
  proved require every other: Size {
    if row.opponents.has(other) { other < items_of.size }
  }

  claim never panics
  claim every opponent in result {
    opponent.at < roster.kind_of.size and row.ruling(roster.kind_of[opponent.at]) == opponent.ruling
  }

  claim every at, other in roster.kind_of {
    if at >= start and row.ruling(other) is not none {
      any opponent in result { opponent.at == at }
    }
  }

  claim every i in 1..result.size { result[i - 1].at < result[i].at }

  positions = roster.items_of_any(items_of, row.opponents.list(), start)

  var found = List<Opponent>()
  for done, at in positions {
    invariant found.size == done and every i, opponent in found {
      opponent.at == positions[i] and row.ruling(roster.kind_of[positions[i]]) == opponent.ruling
    }

    ruling = row.get(roster.kind_of[at]) else panic("an opponent has a ruling")
    found.push(Opponent { at, ruling })
  }

  found
}

// Returns the positions of the groups where the newcomer clashes with nobody, in order. Their
// members are numbered by `members_of` one group at a time, so that a large stock takes no more
// memory.
pub fn joinable(
  book: Rulebook,
  newcomer: Profile,
  existing: [List<List<Text>>],
  limit: Size,
  members_of: pure fn([List<Text>]) -> List<List<Size>> fails Problem,
) -> List<Size> fails Problem {
  claim never panics
  claim succeeds == every group in existing { members_of(group) succeeds }
  claim if succeeds {
    is_strictly_increasing(result) and every at in result { at < existing.size }
  }

  claim if succeeds {
    every at, group in existing {
      members_of(group) returns members
        and result.has(at) == is_safe(book.rules, newcomer.tags, members, limit)
    }
  }

  var found = List<Size>()
  for at, group in existing {
    invariant is_strictly_increasing(found) and every offered in found { offered < at }
    invariant every done in 0..at {
      members_of(existing[done]) returns members
        and found.has(done) == is_safe(book.rules, newcomer.tags, members, limit)
    }

    if can_join(book, newcomer, members_of(group), limit) { found.push(at) }
  }

  found
}

// Whether the newcomer clashes with none of the members.
fn can_join(book: Rulebook, newcomer: Profile, members: [List<Size>], limit: Size) -> Bool {
  proved require every member in members { is_nondecreasing(member) }
  claim never panics
  claim result == is_safe(book.rules, newcomer.tags, members, limit)

  members.all(member => pairs.clash(book, newcomer, Profile.of(member), limit) is none)
}

// The claims above are written in these terms, which are never compiled.

pub spec fn is_safe(rules: [Rule], newcomer: [Size], members: [List<Size>], limit: Int) -> Bool {
  every member in members { not must_part(rules, newcomer, member, limit) }
}

// Whether these are items that the first one clashes with, in order, and include all those after
// it.
spec fn are_opponents(
  rules: [Rule],
  roster: Roster,
  limit: Int,
  first: Int,
  found: [Opponent],
) -> Bool {
  opaque

  0 <= first < roster.kind_of.size
    and (every opponent in found {
      opponent.at < roster.kind_of.size
        and opponent.ruling.severity >= limit
        and is_right_ruling(rules, roster.tags(first), roster.tags(opponent.at), opponent.ruling)
    })
    and (every at in first + 1..roster.kind_of.size {
      if must_part(rules, roster.tags(first), roster.tags(at), limit) {
        any opponent in found { opponent.at == at }
      }
    })
    and every i in 1..found.size { found[i - 1].at < found[i].at }
}

spec fn is_real(
  rules: [Rule],
  items: [List<Size>],
  limit: Int,
  outcomes: Names,
  clash: Clash,
) -> Bool {
  clash.first < clash.second < items.size
    and clash.verdict.severity >= limit
    and outcomes.all.keys().get(clash.verdict.severity) == clash.verdict.outcome
    and is_right_ruling(rules, items[clash.first], items[clash.second], ruling_in(clash.verdict))
}

// Every pair that must part is listed, if its first item is before `end`.
spec fn has_all_before(
  rules: [Rule],
  items: [List<Size>],
  limit: Int,
  found: [Clash],
  end: Int,
) -> Bool {
  every second in 0..items.size {
    every first in 0..second {
      if first < end and must_part(rules, items[first], items[second], limit) {
        lists(found, first, second)
      }
    }
  }
}

spec fn lists(found: [Clash], first: Int, second: Int) -> Bool {
  any clash in found { clash.first == first and clash.second == second }
}

spec fn is_in_order(found: [Clash]) -> Bool {
  every i in 1..found.size {
    (found[i - 1].first, found[i - 1].second) < (found[i].first, found[i].second)
  }
}
