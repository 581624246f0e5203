// A fact about lists, for the proof that an index counts the same rows as a look at every row
// would.

// Two lists that have the same items, and none twice, differ only in their order.
pub proof fn same_items<T: Exact>(a: [T], b: [T]) {
  require a.all_distinct(x => x), b.all_distinct(x => x)
  require every x in a {
    any y in b { identical(x, y) }
  }

  require every y in b {
    any x in a { identical(x, y) }
  }

  claim is_permutation(a, b)

  prove every x in a + b { a.count_of(x) == b.count_of(x) }
}
