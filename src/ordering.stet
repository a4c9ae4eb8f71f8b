// Chooses which samples to keep when a watch's clock has jumped.

// Returns the positions of the most times that can be kept, in their order, without going back.
// Keeping each time that isn't before the last would lose a whole run to one far in the future.
pub fn longest_in_order(times: [Int]) -> List<Int> {
  // Of the sequences with n + 1 times, `ends[n]` is the end of the one that ends earliest.
  var ends = List<Int>(), previous = List<Int?>()
  for at, time in times {
    length = ends.partition_point(end => times[end] <= time)
    previous.push(ends.get(length - 1))
    if length == ends.size { ends.push(at) } else { ends[length] = at }
  }

  var kept = List<Int>(), next: Int? = ends.last()
  while next is some(at) {
    kept.push(at)
    next = previous[at]
  }

  kept.reverse()
  kept
}

expect longest_in_order([]).is_empty()
expect longest_in_order([1, 2, 2, 3]) == [0, 1, 2, 3]
expect longest_in_order([1, 999, 2, 3]) == [0, 2, 3]
expect longest_in_order([5, 6, 1, 7]) == [0, 1, 3]

type FewTimes = List<u8> where it.size <= 8

test "no other choice keeps more" (few: FewTimes) {
  times = few.map(time => Int(time))
  kept = longest_in_order(times)
  expect every i in 1..kept.size {
    kept[i - 1] < kept[i] and times[kept[i - 1]] <= times[kept[i]]
  }

  for choice in 0..1 << times.size {
    var chosen = List<Int>()
    for at, time in times {
      if (choice >> at) & 1 == 1 { chosen.push(time) }
    }

    if chosen.is_sorted() { expect chosen.size <= kept.size }
  }
}
