// Lemmas about counts.

pub proof fn weaker_test_counts_more<T: Exact>(
  items: [T],
  strong: fn(T) -> Bool,
  weak: fn(T) -> Bool,
) {
  require every item in items { not strong(item) or weak(item) }

  claim items.count(strong) <= items.count(weak)

  if not items.is_empty() {
    weaker_test_counts_more(items[..items.size - 1], strong, weak)
  }
}

pub proof fn count_splits<T: Exact>(items: [T], is_in: fn(T) -> Bool, test: fn(T) -> Bool) {
  claim items.count(test)
    == items.filter(is_in).count(test) + items.count(item => test(item) and not is_in(item))

  if not items.is_empty() { count_splits(items[..items.size - 1], is_in, test) }
}

pub proof fn most_outside<T: Exact>(items: [T], is_in: fn(T) -> Bool, test: fn(T) -> Bool) {
  claim items.count(test) <= items.filter(is_in).count(test) + items.size - items.filter(is_in).size

  if not items.is_empty() { most_outside(items[..items.size - 1], is_in, test) }
}
