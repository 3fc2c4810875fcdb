import interactions { DeliveredItem, Group, NewGroups, RuleSet }
import random
import ./plan_model
import ./worlds { World }

// Sizes and rooms are small and items repeat, so that ties, exact fits and full groups are common.
test "a random delivery gets the model's plan" (seed: u64) {
  World { definition, items } = World(seed)
  var rng = random.new(~seed)
  delivery = List.filled_by(rng.below(16), _ => DeliveredItem {
    tags: one_of(edit rng, items),
    size: rng.below(4),
  })

  existing = List.filled_by(rng.below(5), _ => Group {
    members: List.filled_by(rng.below(4), _ => one_of(edit rng, items)),
    room: rng.below(12),
  })

  new_groups = NewGroups { at_most: rng.below(4), room: rng.below(8) }
  labels: List<Text> = ["A", "", "a", "B", "C", "D", "E"]
  label_count = 1 + rng.below(labels.size)
  lots = delivery.map(_ => labels[rng.below(label_count)])
  rules = RuleSet.new(definition)
  for limit, outcome in definition.outcomes {
    unlabeled = plan_model.place(definition, delivery, existing, new_groups, limit)
    expect rules.place(delivery, existing, new_groups, outcome) == unlabeled
    expect rules.place(delivery, existing, new_groups, outcome, lots)
      == plan_model.place(definition, delivery, existing, new_groups, limit, lots)

    // Empty labels change nothing, and nor do lots of one item.
    empty = List<Text>.filled(delivery.size, "")
    expect rules.place(delivery, existing, new_groups, outcome, empty) == unlabeled
    all_different = List.filled_by(delivery.size, at => "lot {at}")
    expect rules.place(delivery, existing, new_groups, outcome, all_different) == unlabeled
  }
}

// Returns one of the items, or now and then an item with no tags.
fn one_of(edit rng: random.Rng, items: [List<Text>]) -> List<Text> {
  items.get(rng.below(items.size + 1)) else []
}
