// Facts about any list, which std has no lemma for.

pub proof fn filter_twice<T: Exact>(xs: [T], first: fn(T) -> Bool, second: fn(T) -> Bool) {
  decreases xs.size

  claim identical(xs.filter(first).filter(second), xs.filter(x => first(x) and second(x)))

  if xs.size > 0 { filter_twice(xs[..xs.size - 1], first, second) }
}
