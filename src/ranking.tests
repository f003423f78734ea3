type Pick = Int where 0 <= it < 6
type Step = add(Pick) | list(Pick)

test "a ranking agrees with sorting all the counts, whenever it's read" (steps: List<Step>) {
  var ranking = Ranking(), counts = Map<Int, Int>()
  for step in steps + [:list(5)] {
    match step {
      :add(pick) => {
        number = min(pick, counts.size)
        counts.increment(number)
        ranking.raise(number)
      }
      :list(max_count) => {
        ranking.catch_up()
        expect ranking.counts == counts.values()
        ranked = counts.keys().sorted_by(number => -counts[number])
        expect ranking.top(u32(max_count)) == ranked.first_items(max_count)
      }
    }
  }
}
