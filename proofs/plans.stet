// The lemmas that turn what's proved of kinds and layouts into what's claimed of a plan.
import ../meaning
import ../numbering
import ../obstacles
import ../placing { Job, Layout }
import ../plan_meaning { Request }
import ../plans { Obstacle, Plan }
import ../rule_meaning
import ../rulings { Rule, Ruling }
import ../stock { Stock }
import ../verdict { Verdict, ruling_in }

// A plan that's right for the items' kinds is right by the definition.
pub proof fn same_plan(
  asked: Request,
  items: [List<Size>],
  members: [List<List<Size>>],
  job: Job,
  layout: Layout,
  plan: Plan,
) {
  require is_numbering_of(asked, items, members, job.stock)
  require job.delivery == asked.delivery and job.existing == asked.existing
  require job.new_groups == asked.new_groups and job.labels == asked.labels
  require layout.is_sound(job.stock, asked.delivery, asked.existing, asked.new_groups)
  require every item in 0..job.delivery.size { placing.keeps_lot(job, layout.group_of, item) }
  require obstacles.are_placements_of(layout, plan.placements) and plan.rooms_left == layout.rooms
  require obstacles.have_right_obstacles(
    job.stock, asked.delivery, layout, asked.given.outcomes, plan.placements,
  )

  claim plan_meaning.is_complete(asked, plan) and plan_meaning.leaves_only_misfits(asked, plan)
  claim plan_meaning.adds_no_clash(asked, plan) and plan_meaning.rooms_add_up(asked, plan)
  claim plan_meaning.has_right_obstacles(asked, plan)
  claim plan_meaning.keeps_lots_together(asked, plan)

  same_stock(asked, items, members, job.stock)
  same_layout(asked, job.stock, layout, plan)
  same_obstacles(asked, job.stock, layout, plan)
  same_lots(asked, job, layout, plan)
}

// Whether the stock was made from the request's rules, and from its items' and members' own tags.
pub spec fn is_numbering_of(
  asked: Request,
  items: [List<Size>],
  members: [List<List<Size>>],
  stock: Stock,
) -> Bool {
  given = asked.given
  rules = stock.book.rules
  meaning.are_distinct(given.outcomes)
    and meaning.are_distinct(given.tags.map(tag => tag.name))
    and numbering.are_rules_of(given, given.exceptions, rules)
    and stock.is_for(asked.delivery, asked.existing)
    and stock.stands_for(items, members)
    and stock.limit == asked.limit
    and (every at, item in asked.delivery {
      numbering.are_tags_of(given, rules, item.tags, items[at], asked.limit)
    })
    and every number, group in asked.existing {
      every at, member in group.members {
        numbering.are_tags_of(given, rules, member, members[number][at], asked.limit)
      }
    }
}

// Whether a clash between two kinds, or the lack of one, is what the definition says of these
// items.
pub spec fn is_clash_of(asked: Request, a: [Text], b: [Text], clash: Ruling?) -> Bool {
  (clash is not none) == asked.parts(a, b) and is_as_severe(asked, a, b, clash)
}

// Whether the clash has the items' own severity and actors.
pub spec fn is_as_severe(asked: Request, a: [Text], b: [Text], clash: Ruling?) -> Bool {
  opaque

  (every verdict: Verdict {
    if clash == ruling_in(verdict)
        and asked.given.outcomes.get(verdict.severity) == verdict.outcome {
      meaning.is_right_verdict(asked.given, a, b, verdict)
    }
  })
    and if clash is some(ruling) {
      ruling.severity >= asked.limit
        and not meaning.must_part(asked.given, a, b, ruling.severity + 1)
    }
}

// Whether the kinds clash just as the request's items do.
pub spec fn is_stock_of(asked: Request, stock: Stock) -> Bool {
  stock.is_for(asked.delivery, asked.existing) and every at, item in asked.delivery {
    (every other_at, other in asked.delivery {
      is_clash_of(
        asked,
        item.tags,
        other.tags,
        stock.ruling(stock.delivered[at], stock.delivered[other_at]),
      )
    })
      and every number, group in asked.existing {
        every position, member in group.members {
          is_clash_of(
            asked,
            item.tags,
            member,
            stock.ruling(stock.delivered[at], stock.existing[number][position]),
          )
        }
      }
  }
}

proof fn same_clash(
  asked: Request,
  rules: [Rule],
  a: [Text],
  x: [Size],
  b: [Text],
  y: [Size],
  clash: Ruling?,
) {
  require numbering.stand_for(asked.given, rules, a, x, b, y, asked.limit)
  require rule_meaning.is_right_clash(rules, x, y, asked.limit, clash)
  claim is_clash_of(asked, a, b, clash)

  numbering.same_pairs_part(asked.given, rules, a, x, b, y, asked.limit)
  if clash is some(ruling) {
    numbering.same_pairs_part(asked.given, rules, a, x, b, y, ruling.severity + 1)
  }

  prove every verdict: Verdict {
    if clash == ruling_in(verdict)
        and asked.given.outcomes.get(verdict.severity) == verdict.outcome {
      meaning.is_right_verdict(asked.given, a, b, verdict)
    }
  } by {
    numbering.same_verdict(asked.given, rules, a, x, b, y, verdict, asked.limit)
  }
}

proof fn same_stock(
  asked: Request,
  items: [List<Size>],
  members: [List<List<Size>>],
  stock: Stock,
) {
  spec rules = stock.book.rules

  require is_numbering_of(asked, items, members, stock)

  claim is_stock_of(asked, stock)

  prove every at, item in asked.delivery {
    every other_at, other in asked.delivery {
      is_clash_of(
        asked,
        item.tags,
        other.tags,
        stock.ruling(stock.delivered[at], stock.delivered[other_at]),
      )
    }
  } by {
    spec clash = stock.ruling(stock.delivered[at], stock.delivered[other_at])
    same_clash(asked, rules, item.tags, items[at], other.tags, items[other_at], clash)
  }

  prove every at, item in asked.delivery {
    every number, group in asked.existing {
      every position, member in group.members {
        is_clash_of(
          asked,
          item.tags,
          member,
          stock.ruling(stock.delivered[at], stock.existing[number][position]),
        )
      }
    }
  } by {
    spec clash = stock.ruling(stock.delivered[at], stock.existing[number][position])
    same_clash(asked, rules, item.tags, items[at], member, members[number][position], clash)
  }
}

proof fn same_layout(asked: Request, stock: Stock, layout: Layout, plan: Plan) {
  require is_stock_of(asked, stock)
    and layout.is_sound(stock, asked.delivery, asked.existing, asked.new_groups)
  require obstacles.are_placements_of(layout, plan.placements) and plan.rooms_left == layout.rooms
  claim plan_meaning.is_complete(asked, plan)
  claim plan_meaning.adds_no_clash(asked, plan)
  claim plan_meaning.rooms_add_up(asked, plan)
  claim plan_meaning.leaves_only_misfits(asked, plan)
}

proof fn same_obstacles(asked: Request, stock: Stock, layout: Layout, plan: Plan) {
  require is_stock_of(asked, stock)
  require obstacles.are_placements_of(layout, plan.placements) and plan.rooms_left == layout.rooms
  require obstacles.have_right_obstacles(
    stock, asked.delivery, layout, asked.given.outcomes, plan.placements,
  )
  claim plan_meaning.has_right_obstacles(asked, plan)

  prove every at, placement in plan.placements {
    if placement is :left_over(listed) {
      every obstacle in listed {
        plan_meaning.is_right_obstacle(asked, plan, asked.delivery[at].tags, obstacle)
      }
    }
  } by {
    if placement is :left_over(listed) {
      prove every obstacle in listed {
        plan_meaning.is_right_obstacle(asked, plan, asked.delivery[at].tags, obstacle)
      } by {
        same_obstacle(asked, stock, layout, plan, at, obstacle)
      }
    }
  }
}

proof fn same_obstacle(
  asked: Request,
  stock: Stock,
  layout: Layout,
  plan: Plan,
  at: Int,
  obstacle: Obstacle,
) {
  require is_stock_of(asked, stock) and 0 <= at < asked.delivery.size
  require obstacles.are_placements_of(layout, plan.placements)
  require obstacles.is_obstacle(stock, layout, asked.given.outcomes, stock.delivered[at], obstacle)
  claim plan_meaning.is_right_obstacle(asked, plan, asked.delivery[at].tags, obstacle)
}

pub spec fn is_job_of(asked: Request, job: Job) -> Bool {
  is_stock_of(asked, job.stock)
    and job.delivery == asked.delivery
    and job.existing == asked.existing
    and job.new_groups == asked.new_groups
    and job.labels == asked.labels
}

proof fn same_lots(asked: Request, job: Job, layout: Layout, plan: Plan) {
  require is_job_of(asked, job) and obstacles.are_placements_of(layout, plan.placements)
  require every item in 0..job.delivery.size { placing.keeps_lot(job, layout.group_of, item) }
  claim plan_meaning.keeps_lots_together(asked, plan)

  prove every first in 0..asked.delivery.size { plan_meaning.keeps_lot(asked, plan, first) } by {
    same_lot(asked, job, layout, plan, first)
  }
}

proof fn same_lot(asked: Request, job: Job, layout: Layout, plan: Plan, item: Int) {
  require is_job_of(asked, job) and obstacles.are_placements_of(layout, plan.placements)
  require 0 <= item < job.delivery.size and placing.keeps_lot(job, layout.group_of, item)
  claim plan_meaning.keeps_lot(asked, plan, item)

  spec lot = plan_meaning.lot_of(asked.labels, item)
  same_order(asked, job)
  prove every group: Int {
    plan_meaning.are_all_in(plan, lot, group) == placing.are_all_in(layout.group_of, lot, group)
  }

  prove every group in 0..job.group_limit() {
    present = plan_meaning.placed_before(asked, plan, item, group)
    if plan_meaning.could_take(asked, group, present, lot) {
      placing.could_take(job, group, placing.placed_before(job, layout.group_of, item, group), lot)
    }
  } by {
    same_placed_before(asked, job, layout, plan, item, group)
    same_takers(asked, job, group, plan_meaning.placed_before(asked, plan, item, group), lot)
  }
}

proof fn same_takers(asked: Request, job: Job, group: Int, present: [Int], lot: [Int]) {
  require is_job_of(asked, job)
  claim if plan_meaning.could_take(asked, group, present, lot) {
    placing.could_take(job, group, present, lot)
  }
}

proof fn same_placed_before(
  asked: Request,
  job: Job,
  layout: Layout,
  plan: Plan,
  item: Int,
  group: Int,
) {
  require is_job_of(asked, job) and obstacles.are_placements_of(layout, plan.placements)
  require 0 <= item < job.delivery.size
  claim plan_meaning.placed_before(asked, plan, item, group)
    == placing.placed_before(job, layout.group_of, item, group)

  same_order(asked, job)

  // The two agree part by part. Without these steps, the search comes close to its limit.
  prove every other in 0..asked.delivery.size {
    plan_meaning.is_placed_before(asked, plan, other, item, group)
      == placing.is_placed_before(job, layout.group_of, other, item, group)
  } by {
    spec lot = plan_meaning.lot_of(asked.labels, other)
    prove lot == plan_meaning.lot_of(job.labels, other)
    prove plan_meaning.is_in(plan, other, group) == placing.is_in(layout.group_of, other, group)
    prove plan_meaning.are_all_in(plan, lot, group)
      == placing.are_all_in(layout.group_of, lot, group)
    prove asked.goes_before(other, item) == placing.goes_before(job, other, item)
    prove every mate in lot {
      asked.goes_before(mate, item) == placing.goes_before(job, mate, item)
    }
  }
}

proof fn same_order(asked: Request, job: Job) {
  require is_job_of(asked, job)
  claim every a: Int {
    every b: Int { asked.goes_before(a, b) == placing.goes_before(job, a, b) }
  }

  prove every item: Int {
    asked.opponent_count(item) == placing.awkwardness(job.stock, item)
  }
}
