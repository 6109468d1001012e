// Facts about sums and means that the other proofs use. None of them is about a Fluid.

part of fluid

// If two lists have the same keys and terms apart from one key's, their sums differ by its terms.
proof fn sum_but_one<K: Key + Copy + Owned>(
  a: [K],
  b: [K],
  key: K,
  f: fn(K) -> Int,
  g: fn(K) -> Int,
) {
  require every k: K { a.count_of(k) <= 1 and b.count_of(k) <= 1 }
  require every k: K { k == key or (a.has(k) == b.has(k) and f(k) == g(k)) }
  require a.has(key) or f(key) == 0, b.has(key) or g(key) == 0
  claim a.sum(f) - f(key) == b.sum(g) - g(key)

  spec (a_rest, b_rest) = (a.filter(k => k != key), b.filter(k => k != key))
  sum_of_rest(a, key, f)
  sum_of_rest(b, key, g)
  prove is_permutation(a_rest, b_rest)
  permutation_sum(a_rest, b_rest, f)
  sum_same(b_rest, f, g)
}

proof fn sum_of_rest<K: Key + Copy + Owned>(keys: [K], key: K, f: fn(K) -> Int) {
  require keys.count_of(key) <= 1
  claim keys.sum(f) == keys.filter(k => k != key).sum(f) + if keys.has(key) { f(key) } else { 0 }

  // The filter leaves out that key, or else nothing.
  filter_sum(keys, k => k != key, f)
  left_out(keys, key)
  prove keys.filter(k => not (k != key)).sum(f) == if keys.has(key) { f(key) } else { 0 }
}

proof fn left_out<K: Key + Copy + Owned>(keys: [K], key: K) {
  spec same = keys.filter(k => not (k != key))

  require keys.count_of(key) <= 1

  claim if keys.has(key) { same.size == 1 and same[0] == key } else { same.size == 0 }
}

proof fn sum_bounds_below<K: Key + Copy + Owned>(keys: [K], f: fn(K) -> Int) {
  require every k in keys { f(k) >= 1 }
  claim keys.sum(f) >= keys.size
}

proof fn sum_of_parts<K: Key + Copy + Owned>(
  keys: [K],
  factor: Int,
  whole: fn(K) -> Int,
  f: fn(K) -> Int,
  g: fn(K) -> Int,
) {
  require every k in keys { whole(k) == f(k) + g(k) * factor }
  claim keys.sum(whole) == keys.sum(f) + keys.sum(g) * factor
}

proof fn sum_within_parts<K: Key + Copy + Owned>(
  keys: [K],
  factor: Int,
  whole: fn(K) -> Int,
  f: fn(K) -> Int,
  g: fn(K) -> Int,
) {
  require every k in keys { whole(k) <= f(k) + g(k) * factor }
  claim keys.sum(whole) <= keys.sum(f) + keys.sum(g) * factor
}

proof fn sum_of_difference<K: Key + Copy + Owned>(
  keys: [K],
  key: K,
  extra: Int,
  rest: fn(K) -> Int,
  f: fn(K) -> Int,
  g: fn(K) -> Int,
) {
  require every k in keys {
    rest(k) == f(k) - g(k) - if k == key { extra } else { 0 }
  }

  require keys.count_of(key) == 1
  claim keys.sum(rest) == keys.sum(f) - keys.sum(g) - extra

  // Apart from that key, each term is just the difference.
  sum_of_rest(keys, key, rest)
  sum_of_rest(keys, key, f)
  sum_of_rest(keys, key, g)
  sum_of_parts(keys.filter(k => k != key), 1, f, rest, g)
}

// More keys don't change a sum, if their terms are 0.
proof fn sum_of_more<K: Key + Copy + Owned>(few: [K], many: [K], f: fn(K) -> Int) {
  require every k: K { few.count_of(k) <= 1 and many.count_of(k) <= 1 }
  require every k: K {
    if few.has(k) { many.has(k) } else { f(k) == 0 }
  }

  claim few.sum(f) == many.sum(f)

  prove is_permutation(few, many.filter(k => few.has(k)))
}

// If terms add up to 0, and all but one are on the same side of it, then that one is the largest.
proof fn one_against_the_rest<K: Key + Copy + Owned>(
  keys: [K],
  key: K,
  sign: Int,
  f: fn(K) -> Int,
) {
  require keys.count_of(key) == 1, keys.sum(f) == 0, sign == 1 or sign == -1
  require every k in keys { k == key or sign * f(k) <= 0 }
  claim every k in keys { f(k).abs() <= sign * f(key) }

  spec rest = keys.filter(k => k != key)
  sum_of_rest(keys, key, f)
  if sign == 1 {
    prove rest.sum(f) <= 0 and every k in rest { rest.sum(f) <= f(k) }
  } else {
    prove rest.sum(f) >= 0 and every k in rest { rest.sum(f) >= f(k) }
  }
}

proof fn mean_is_no_less(weight: Int, high: Int, other_weight: Int, low: Int, mean: Int) {
  require weight >= 0, other_weight > 0, low <= high
  require (weight + other_weight) * mean == weight * high + other_weight * low
  claim low <= mean
}

proof fn mean_is_no_more(weight: Int, high: Int, other_weight: Int, low: Int, mean: Int) {
  require weight >= 0, other_weight > 0, low <= high
  require (weight + other_weight) * mean == weight * high + other_weight * low
  claim mean <= high
}
