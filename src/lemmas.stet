// Facts about lists, for the proofs that two ways of counting rows agree.

// Two lists that have the same items, and none twice, differ only in their order.
pub proof fn same_items<T: Exact>(a: [T], b: [T]) {
  require a.all_distinct(x => x), b.all_distinct(x => x)
  require every x in a {
    any y in b { identical(x, y) }
  }

  require every y in b {
    any x in a { identical(x, y) }
  }

  claim is_permutation(a, b)

  prove every x in a + b { a.count_of(x) == b.count_of(x) }
}

// Two lists whose items pass their tests at the same positions have as many that pass.
pub proof fn same_count<A: Exact, B: Exact>(a: [A], b: [B], f: fn(A) -> Bool, g: fn(B) -> Bool) {
  require a.size == b.size, every i, x in a { f(x) == g(b[i]) }

  claim a.count(f) == b.count(g)

  if a.size > 0 { same_count(a[..a.size - 1], b[..b.size - 1], f, g) }
}
