// Keeps items in order of how often they've come, so that a flush needn't sort them all. Items are
// numbered from 0 as they're met, and the earlier one wins a tie.
import sorted { SortedMap }

// An item leaves the order when its count changes, and waits to be filed again. So however often it
// comes between two flushes, it's only moved once.
pub type Ranking {
  order: SortedMap<(Int, Int), ()> = SortedMap.new(),  // by the negated count, and then the number
  is_filed: List<Bool> = [],
  waiting: List<Size> = [],
  pub readonly counts: List<Int> = [],
}
  claim @order.is_valid() and @is_filed.size == @counts.size
  claim every number in @waiting { number < @counts.size }
  claim every count in @counts { count > 0 }
  claim every number, count in @counts {
    if @is_filed.get(number) == true { @order.has((-count, number)) } else { @waiting.has(number) }
  }

  claim every entry in @order.entries() {
    @is_filed.get(entry.key.1) == true and @counts.get(entry.key.1) == -entry.key.0
  }

pub fn Ranking.new() -> Ranking {
  claim result.counts.is_empty()

  Ranking {}
}

// Counts an item once more. A new item has the next number.
pub fn Ranking.raise(edit self, number: Size) {
  proved require number <= @counts.size
  claim @counts.size == max(old @counts.size, number + 1)
  claim every other, count in @counts {
    count == ((old @counts).get(other) else 0) + if other == number { 1 } else { 0 }
  }

  if number == @counts.size {
    @counts.push(1)
    @is_filed.push(false)
    @waiting.push(number)
    return
  }

  if @is_filed[number] {
    _ = @order.remove((-@counts[number], number))
    @is_filed[number] = false
    @waiting.push(number)
  }

  @counts[number] += 1
}

// Files the items that have come since the last call.
pub fn Ranking.catch_up(edit self) {
  claim @is_caught_up() and @counts == old @counts

  while @waiting.pop() is some(number) {
    _ = @order.put((-@counts[number], number), ())
    @is_filed[number] = true
  }
}

// Returns the numbers of the most frequent items, in order.
pub fn Ranking.top(self, max_count: u32) -> List<Int> {
  proved require @is_caught_up()
  claim @has_top(result, max_count)

  var numbers = List<Int>()
  spec entries = @order.entries()
  for entry in @order.iter() {
    invariant _rest.entries() == entries[numbers.size..]
    invariant every i, number in numbers { number == entries[i].key.1 }

    if numbers.size == max_count { break }
    numbers.push(entry.key.1)
  }

  prove every j in 0..entries.size {
    every i in 0..j { @outranks(entries[i].key.1, entries[j].key.1) }
  }

  numbers
}

// ## What the claims compare with

spec fn Ranking.count_of(self, number: Int) -> Int { @counts.get(number) else 0 }

pub spec fn Ranking.is_caught_up(self) -> Bool { @waiting.is_empty() }

pub spec fn Ranking.has_top(self, listed: [Int], max_count: Int) -> Bool {
  are_items = every number in listed { 0 <= number < @counts.size }
  are_ranked = every j in 0..listed.size {
    every i in 0..j { @outranks(listed[i], listed[j]) }
  }

  are_complete = every other in 0..@counts.size {
    listed.has(other)
      or (listed.size == max_count and every number in listed { @outranks(number, other) })
  }

  listed.size <= max_count and are_items and are_ranked and are_complete
}

pub spec fn Ranking.outranks(self, one: Int, other: Int) -> Bool {
  @count_of(one) > @count_of(other) or (@count_of(one) == @count_of(other) and one < other)
}
