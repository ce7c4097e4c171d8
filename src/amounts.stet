// Money and percentages, and the one way that money is divided.

import decimal

pub type Money = Decimal(2) where it >= 0
pub type Percent = Decimal(4) where 0 <= it <= 100

pub const whole: Percent = 100

// What became of some money.
pub data Totals { paid: Money = 0, frozen: Money = 0, unclaimed: Money = 0 }

pub spec fn Totals.cents(self) -> Int { @paid.units + @frozen.units + @unclaimed.units }

pub fn Totals.add(edit self, other: Totals) {
  @paid += other.paid
  @frozen += other.frozen
  @unclaimed += other.unclaimed
}

// Whether `cents` is less than a cent away from `weight / total_weight` of `total_cents`.
pub spec fn is_in_proportion(cents: Int, total_cents: Int, weight: Int, total_weight: Int) -> Bool {
  -total_weight < cents * total_weight - total_cents * weight < total_weight
}

// Divides an amount in proportion to the weights. Each part is rounded down, and the spare cents go
// to the parts that lost the most, or to the earlier of two that lost the same.
pub fn divide(amount: Money, weights: [Int]) -> List<Money> {
  proved require weights.all(weight => weight >= 0) and weights.sum() > 0

  claim result.size == weights.size
  claim result.sum(part => part.units) == amount.units
  claim every i, part in result {
    is_in_proportion(part.units, amount.units, weights[i], weights.sum())
  }

  parts = decimal.split_by_weights(amount.units, weights) else panic("some weight is positive")
  parts.map(cents => Money.units(cents))
}

expect divide(1.00, [1, 1, 1]) == [0.34, 0.33, 0.33]
expect divide(0.01, [0, 1, 2]) == [0.00, 0.00, 0.01]
expect divide(1.00, [Int.max_value(), Int.max_value()]) == [0.50, 0.50]

pub spec fn without_repeats<T: Exact>(items: [T]) -> [T] {
  claim every item in items { result.has(item) }
  claim every item in result { items.has(item) }
  claim result.all_distinct(item => item)

  last = items.last() else return []
  earlier = without_repeats(items[..items.size - 1])
  if earlier.has(last) { earlier } else { earlier + [last] }
}

// Adds up the amounts under each key. The keys are in the order in which they first appear.
pub fn subtotals<T, K: Key + Copy + Owned>(
  items: [T],
  key: pure fn(T) -> K,
  amount: pure fn(T) -> Money,
) -> Map<K, Money> {
  claim result.keys() == without_repeats(items.map(key))
  claim every name: K {
    result.has(name) == any item in items { key(item) == name }
  }

  claim every name: K {
    (result.get(name) else 0).units
      == items.sum(item => if key(item) == name { amount(item).units } else { 0 })
  }

  var totals = Map<K, Money>()
  for item in items { totals.get_or_insert(key(item), 0) += amount(item) }
  totals
}

// Two lists have the same total if they have the same subtotal under every key.
pub proof fn sums_agree_by_key<A: Exact, B: Exact, K: Exact>(
  first: [A],
  first_key: fn(A) -> K,
  first_cents: fn(A) -> Int,
  second: [B],
  second_key: fn(B) -> K,
  second_cents: fn(B) -> Int,
) {
  require every key in first.map(first_key) + second.map(second_key) {
    first.sum(item => if first_key(item) == key { first_cents(item) } else { 0 })
      == second.sum(item => if second_key(item) == key { second_cents(item) } else { 0 })
  }

  claim first.sum(first_cents) == second.sum(second_cents)

  spec keys = without_repeats(first.map(first_key) + second.map(second_key))
  sum_over_all_keys(first, first_key, first_cents, keys)
  sum_over_all_keys(second, second_key, second_cents, keys)
  sum_same(
    keys,
    key => first.sum(item => if first_key(item) == key { first_cents(item) } else { 0 }),
    key => second.sum(item => if second_key(item) == key { second_cents(item) } else { 0 }),
  )
}

proof fn sum_over_all_keys<T: Exact, K: Exact>(
  items: [T],
  key_of: fn(T) -> K,
  cents: fn(T) -> Int,
  keys: [K],
) {
  require keys.all_distinct(key => key) and every item in items { keys.has(key_of(item)) }

  claim keys.sum(key => items.sum(item => if key_of(item) == key { cents(item) } else { 0 }))
    == items.sum(cents)

  sum_by_key(items, key_of, cents, keys)
}

// The subtotals under some different keys add up to the total of the items that have one of them.
pub proof fn sum_by_key<T: Exact, K: Exact>(
  items: [T],
  key_of: fn(T) -> K,
  cents: fn(T) -> Int,
  keys: [K],
) {
  require keys.all_distinct(key => key)
  decreases keys.size

  claim keys.sum(key => items.sum(item => if key_of(item) == key { cents(item) } else { 0 }))
    == items.sum(item => if keys.has(key_of(item)) { cents(item) } else { 0 })

  if keys.size > 0 { sum_by_key(items, key_of, cents, keys[..keys.size - 1]) }
}
