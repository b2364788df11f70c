// Lemmas about lists that differ only in their order.

pub proof fn permutation_filter_map<T: Exact, U: Exact>(items: [T], shuffled: [T], f: fn(T) -> U?) {
  require is_permutation(items, shuffled)
  claim is_permutation(items.filter_map(f), shuffled.filter_map(f))

  permutation_map(items, shuffled, f)
  prove every value in items.filter_map(f) + shuffled.filter_map(f) {
    items.filter_map(f).count_of(value) == shuffled.filter_map(f).count_of(value)
  } by {
    filter_map_count(items, f, value)
    filter_map_count(shuffled, f, value)
    permutation_count_of(items.map(f), shuffled.map(f), some(value))
  }
}

proof fn filter_map_count<T: Exact, U: Exact>(items: [T], f: fn(T) -> U?, value: U) {
  claim items.filter_map(f).count_of(value) == items.map(f).count_of(some(value))
}
