// Keeps items in order of how often they've come, so that a flush needn't sort them all. Items are
// numbered from 0 as they're met, and the earlier one wins a tie.
import sorted { SortedMap }

// An item leaves the order when its count changes, and waits to be filed again. So however often it
// comes between two flushes, it's only moved once. The caller stores the counts.
pub type Ranking {
  order: SortedMap<(Int, Int), ()> = SortedMap.new(),  // by the negated count, and then the number
  is_filed: List<Bool> = [],
  waiting: List<Size> = [],
  pub readonly counts: ProofOnly<List<Int>> = proof_only([]),
}
  claim @order.is_valid() and @is_filed.size == @counts.size
  claim every number in @waiting { number < @counts.size }
  claim every count in @counts { count > 0 }
  claim every number, count in @counts {
    if @is_filed.get(number) == true { @order.has((-count, number)) } else { @waiting.has(number) }
  }

  claim every entry in @order.entries() {
    @is_filed.get(entry.key.1) == true and @counts.get(entry.key.1) == -entry.key.0
  }

pub fn Ranking.new() -> Ranking {
  claim result.counts.is_empty()

  Ranking {}
}

// Notes that an item's count has gone up by one, to `count`. A new item has the next number.
pub fn Ranking.raise(edit self, number: Size, count: Int) {
  proved require number <= @counts.size and count == (@counts.get(number) else 0) + 1
  claim @counts.size == max(old @counts.size, number + 1)
  claim every other, now in @counts {
    now == if other == number { count } else { (old @counts)[other] }
  }

  if number == @is_filed.size {
    @is_filed.push(false)
    @waiting.push(number)
    @counts = proof_only(@counts + [count])
    return
  }

  @counts = proof_only(@counts.with_item_at(number, count))
  if @is_filed[number] {
    _ = @order.remove((1 - count, number))
    @is_filed[number] = false
    @waiting.push(number)
  }
}

// Returns the number of the next item to file, or none once the ranking has caught up.
pub fn Ranking.next_waiting(self) -> Size? { @waiting.last() }

pub fn Ranking.file_next(edit self, count: Int) {
  proved require @waiting.last() is some(number) and @counts[number] == count
  claim @counts == old @counts

  number = @waiting.remove(@waiting.size - 1)
  _ = @order.put((-count, number), ())
  @is_filed[number] = true
}

// Returns the numbers of the most frequent items, in order.
pub fn Ranking.top(self, max_count: u32) -> List<Int> {
  proved require @is_caught_up()
  claim @has_top(result, max_count)

  var numbers = List<Int>()
  spec entries = @order.entries()
  for entry in @order.iter() {
    invariant _rest.entries() == entries[numbers.size..]
    invariant every i, number in numbers { number == entries[i].key.1 }

    if numbers.size == max_count { break }
    numbers.push(entry.key.1)
  }

  prove every j in 0..entries.size {
    every i in 0..j { @outranks(entries[i].key.1, entries[j].key.1) }
  }

  numbers
}

// ## What the claims compare with

spec fn Ranking.count_of(self, number: Int) -> Int { @counts.get(number) else 0 }

pub spec fn Ranking.is_caught_up(self) -> Bool { @waiting.is_empty() }

pub spec fn Ranking.has_top(self, listed: [Int], max_count: Int) -> Bool {
  are_items = every number in listed { 0 <= number < @counts.size }
  are_ranked = every j in 0..listed.size {
    every i in 0..j { @outranks(listed[i], listed[j]) }
  }

  are_complete = every other in 0..@counts.size {
    listed.has(other)
      or (listed.size == max_count and every number in listed { @outranks(number, other) })
  }

  listed.size <= max_count and are_items and are_ranked and are_complete
}

pub spec fn Ranking.outranks(self, one: Int, other: Int) -> Bool {
  @count_of(one) > @count_of(other) or (@count_of(one) == @count_of(other) and one < other)
}
