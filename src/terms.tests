import error
import tasks

fn requirement(text: Str) -> Requirement {
  Requirement { text: Prose.of(text) else panic("it's short"), target: :works, blocking: true }
}

fn first_terms() -> Terms {
  set = Map<Key, Requirement>.of_pairs([("a", requirement("A")), ("b", requirement("B"))])
  amend(none, Change { set, review_days: 10, price: 100 })
}

test "a change keeps whatever it doesn't name" {
  set = Map<Key, Requirement>.of_pairs([("c", requirement("C"))])
  amended = amend(first_terms(), Change { set, remove: ["a"], review_days: none, price: -0.01 })
  expect amended.requirements.keys() == ["b", "c"]
  expect amended.review_days == 10 and amended.price == 99.99
}

test "a change that makes no sense is refused" {
  free = Change { review_days: none, price: 0 }
  expect amend(none, free) fails error.Error(e) and e.code == "review_days_needed"
  expect amend(first_terms(), Change { ..free, price: -100.01 }) fails error.Error(e)
    and e.code == "bad_total"
  expect amend(first_terms(), Change { ..free, remove: ["c"] }) fails error.Error(e)
    and e.code == "bad_removal"

  set = first_terms().requirements
  expect amend(first_terms(), Change { ..free, set, remove: ["a"] }) fails error.Error(e)
    and e.code == "bad_removal"
}

// Other writers wait for a draft. These are about the most that the terms and a request can hold.
test "removing requirements takes time in step with their number" {
  var terms = first_terms(), one = requirement("More")
  for i in 0..15_000 { terms.requirements[Key(i.zero_pad(6))] = one }
  change = Change {
    remove: terms.requirements.keys().last_items(10_000),
    review_days: none,
    price: 0,
  }

  limits = tasks.Limits { cpu: :total(50ms) }
  expect tasks.isolated(limits: limits, () => amend(terms, change).requirements.size) == 5_002
}
