// Facts about sums. Nothing here runs.
import ./pay { rounded }

pub spec fn distinct<K: Exact>(keys: [K]) -> [K] {
  claim result.all_distinct(key => key)
  claim every key in keys { result.has(key) }
  claim every key in result { keys.has(key) }

  newest = keys.last() else return []
  before = distinct(keys[..keys.size - 1])
  if before.has(newest) { before } else { before + [newest] }
}

// Two lists with no key twice give the same sum, if each has every key of the other's that counts
// for anything.
pub proof fn agree<A: Exact, B: Exact, K: Exact>(
  a: [A],
  a_key: fn(A) -> K,
  b: [B],
  b_key: fn(B) -> K,
  value: fn(K) -> Int,
) {
  require a.all_distinct(a_key), b.all_distinct(b_key)
  require every x in a { value(a_key(x)) == 0 or b.any(y => b_key(y) == a_key(x)) }
  require every y in b { value(b_key(y)) == 0 or a.any(x => a_key(x) == b_key(y)) }
  claim a.sum(x => value(a_key(x))) == b.sum(y => value(b_key(y)))

  if a.last() is some(newest) {
    before = a[..a.size - 1]
    if b.find_where(y => b_key(y) == a_key(newest)) is some(at) {
      agree(before, a_key, b.without(at), b_key, value)
    } else {
      agree(before, a_key, b, b_key, value)
    }
  }
}

pub proof fn difference<T: Exact>(
  items: [T],
  net: fn(T) -> Int,
  plus: fn(T) -> Int,
  minus: fn(T) -> Int,
) {
  require every item in items { net(item) == plus(item) - minus(item) }
  claim items.sum(net) == items.sum(plus) - items.sum(minus)
}

// A sum can be added up one key at a time.
pub proof fn by_key<T: Exact, K: Exact>(
  items: [T],
  key_of: fn(T) -> K,
  value: fn(T) -> Int,
  keys: [K],
  subtotal: fn(K) -> Int,
) {
  require keys.all_distinct(key => key)
  require every key in keys {
    subtotal(key) == items.sum(item => if key_of(item) == key { value(item) } else { 0 })
  }

  claim keys.sum(subtotal)
    == items.sum(item => if keys.has(key_of(item)) { value(item) } else { 0 })

  if keys.last() is some(newest) {
    before = keys[..keys.size - 1]
    by_key(items, key_of, value, before, subtotal)
    prove not before.has(newest)
    prove every item in items {
      keys.has(key_of(item)) == (before.has(key_of(item)) or key_of(item) == newest)
    }
  }
}

// Each share that's rounded is out by no more than a half.
pub proof fn shares_add_up<T: Exact>(items: [T], weight: fn(T) -> Int, amount: Int, whole: Int) {
  require whole == items.sum(weight), whole > 0

  spec shares = items.sum(item => rounded(amount * weight(item), whole))
  claim 2 * (shares - amount).abs() <= items.count(item => weight(item) != 0)

  shares_so_far(items, weight, amount, whole)
}

proof fn shares_so_far<T: Exact>(items: [T], weight: fn(T) -> Int, amount: Int, whole: Int) {
  require whole > 0

  spec shares = items.sum(item => rounded(amount * weight(item), whole))
  spec slack = whole * items.count(item => weight(item) != 0)
  claim -slack <= 2 * (shares * whole - amount * items.sum(weight)) <= slack

  if items.last() is some(newest) {
    shares_so_far(items[..items.size - 1], weight, amount, whole)
    within_a_half(amount * weight(newest), whole)
  }
}

proof fn within_a_half(top: Int, bottom: Int) {
  require bottom > 0
  claim -bottom <= 2 * (rounded(top, bottom) * bottom - top) <= bottom
}
