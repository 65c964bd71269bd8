// Facts about sums over lists that have nothing twice. Nothing here runs.

pub spec fn distinct<K: Exact>(keys: [K]) -> [K] {
  claim result.all_distinct(key => key)
  claim every key in keys { result.has(key) }
  claim every key in result { keys.has(key) }

  newest = keys.last() else return []
  before = distinct(keys[..keys.size - 1])
  if before.has(newest) { before } else { before + [newest] }
}

// Two such lists give the same sum, if each has every key of the other's that counts for anything.
pub proof fn agree<A: Exact, B: Exact, K: Exact>(
  a: [A],
  a_key: fn(A) -> K,
  b: [B],
  b_key: fn(B) -> K,
  value: fn(K) -> Int,
) {
  require a.all_distinct(a_key), b.all_distinct(b_key)
  require every x in a { value(a_key(x)) == 0 or b.any(y => b_key(y) == a_key(x)) }
  require every y in b { value(b_key(y)) == 0 or a.any(x => a_key(x) == b_key(y)) }
  claim a.sum(x => value(a_key(x))) == b.sum(y => value(b_key(y)))

  if a.last() is some(newest) {
    before = a[..a.size - 1]
    if b.find_where(y => b_key(y) == a_key(newest)) is some(at) {
      distinct_without(b, at, b_key)
      sum_without(b, at, y => value(b_key(y)))
      agree(before, a_key, b.without(at), b_key, value)
    } else {
      agree(before, a_key, b, b_key, value)
    }
  }
}
