// Lemmas about lists that differ only in their order.

pub proof fn permutation_filter_map<T: Exact, U: Exact>(items: [T], shuffled: [T], f: fn(T) -> U?) {
  require is_permutation(items, shuffled)
  claim is_permutation(items.filter_map(f), shuffled.filter_map(f))

  prove every value in items.filter_map(f) + shuffled.filter_map(f) {
    items.filter_map(f).count_of(value) == shuffled.filter_map(f).count_of(value)
  } by {
    // On each side it's counted as often as in the mapped list, and those are permutations.
    filter_map_count(items, f, value)
  }
}

proof fn filter_map_count<T: Exact, U: Exact>(items: [T], f: fn(T) -> U?, value: U) {
  claim items.filter_map(f).count_of(value) == items.map(f).count_of(some(value))
}
