// The lemmas that tie a row that's made a rule at a time to each pair's own ruling.
part of crowd_index

// Whether these are just the ways of this severity that fit the item and any of the others.
spec fn CrowdIndex.has_ways(self, item: Profile, ways: [Way], severity: Int) -> Bool {
  every way: Way {
    ways.has(way) == (@fits(item, way) and @book.rules[way.rule].severity == severity)
  }
}

// A rule stands just when one of its two ways does, and then that way fits.
proof fn rule_has_ways(index: CrowdIndex, item: Profile, number: Size, at: Size) {
  spec rules = index.book.rules
  spec forward = Way { rule: number, is_first: true }
  spec backward = Way { rule: number, is_first: false }

  require number < rules.size and at < index.others.size

  claim if rules[number].severity >= index.limit
      and rule_meaning.stands_this_way(rules[number], item.tags, index.others[at].tags) {
    index.stands(item, forward, at) and index.fits(item, forward)
  }

  claim if rules[number].severity >= index.limit
      and rule_meaning.stands_this_way(rules[number], index.others[at].tags, item.tags) {
    index.stands(item, backward, at) and index.fits(item, backward)
  }
}

// One severity's ways say who acts at that severity.
proof fn ways_give_roles(index: CrowdIndex, item: Profile, ways: [Way], severity: Size, at: Size) {
  spec rules = index.book.rules

  require at < index.others.size
  require severity >= index.limit and index.has_ways(item, ways, severity)

  claim acts_at(rules, item.tags, index.others[at].tags, severity)
    == any way in ways { way.acts(rules) and index.stands(item, way, at) }
  claim acts_at(rules, index.others[at].tags, item.tags, severity)
    == any way in ways { way.is_acted_on(rules) and index.stands(item, way, at) }

  prove every number, rule in rules {
    if rule.severity == severity {
      (if rule_meaning.stands_this_way(rule, item.tags, index.others[at].tags) {
        ways.has(Way { rule: number, is_first: true })
      })
        and if rule_meaning.stands_this_way(rule, index.others[at].tags, item.tags) {
          ways.has(Way { rule: number, is_first: false })
        }
    }
  } by {
    // A way that stands with one of the others fits, so it's listed.
    rule_has_ways(index, item, number, at)
  }
}

// Whether the pair has its clash, or else can only clash at one of the first `left` severities.
spec fn is_settled(
  rules: [Rule],
  a: [Size],
  b: [Size],
  limit: Int,
  severities: [Size],
  left: Int,
  clash: Ruling?,
) -> Bool {
  opaque

  if clash is not none { return is_right_clash(rules, a, b, limit, clash) }
  every rule in rules {
    if rule.severity >= limit and (stands(rule, a, b) or stands(rule, b, a)) {
      any level, severity in severities { level < left and severity == rule.severity }
    }
  }
}

// A pair that has no clash yet gets its right one from the worst severity that's left, if any.
proof fn level_settles(
  rules: [Rule],
  a: [Size],
  b: [Size],
  limit: Int,
  severities: [Size],
  level: Int,
  earlier: Ruling?,
  later: Ruling?,
) {
  require 0 <= level < severities.size
    and is_nondecreasing(severities)
    and severities[level] >= limit
  require is_settled(rules, a, b, limit, severities, level + 1, earlier)
  require later
    == (earlier else rule_meaning.ruling_of(
      severities[level],
      acts_at(rules, a, b, severities[level]),
      acts_at(rules, b, a, severities[level]),
    ))
  claim is_settled(rules, a, b, limit, severities, level, later)
}
