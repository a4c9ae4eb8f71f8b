// Chooses which samples to keep when a watch's clock has jumped.

// Returns the positions of the most times that can be kept, in their order, without going back.
// Keeping each time that isn't before the last would lose a whole run to one far in the future. Of
// choices that keep as many, it's one that ends earliest, and then starts latest, so that a stray
// time isn't kept in place of a true one at either end.
pub fn longest_in_order(times: [Int]) -> List<Int> {
  claim every at in result { 0 <= at < times.size }
  claim every i in 1..result.size {
    result[i - 1] < result[i] and times[result[i - 1]] <= times[result[i]]
  }

  claim result.is_empty() == times.is_empty()

  // If the clock never went back, nothing is left out.
  claim if times.is_sorted() { result == range_list(0, times.size) }

  // Of the sequences with n + 1 times, `ends[n]` is the end of the one that ends earliest. Each
  // position has links to the one before it in such a sequence, and to the end that it replaced.
  var ends = List<Int>(), previous = List<Int?>(), replaced = List<Int?>()
  for at, time in times {
    invariant previous.size == at and replaced.size == at and (ends.size == 0) == (at == 0)
    invariant every end in ends { 0 <= end < at }
    invariant every i, link in previous {
      if link is some(before) { 0 <= before < i and times[before] <= times[i] }
    }

    invariant every i, link in replaced {
      if link is some(before) { 0 <= before < i and not times.is_sorted() }
    }

    invariant if times.is_sorted() {
      ends.size == at and every i in 0..at { ends[i] == i and (previous[i] else -1) == i - 1 }
    }

    length = ends.partition_point(end => times[end] <= time)
    previous.push(ends.get(length - 1))
    replaced.push(ends.get(length))
    if length == ends.size { ends.push(at) } else { ends[length] = at }
  }

  var kept = List<Int>(), next: Int? = ends.last()
  while next is some(at) {
    invariant if next is some(coming) and kept.last() is some(last) {
      coming < last and times[coming] <= times[last]
    }

    invariant if times.is_sorted() {
      (next else -1) == times.size - 1 - kept.size
        and every i, k in kept { k == times.size - 1 - i }
    }

    kept.push(at)
    next = previous[at]

    // An end that was replaced has a later time and as long a sequence, so it's better if it fits.
    while next is some(end) and replaced[end] is some(later) and times[later] <= times[at] {
      next = later
    }
  }

  kept.reverse()
  kept
}

expect longest_in_order([]).is_empty()
expect longest_in_order([1, 2, 2, 3]) == [0, 1, 2, 3]
expect longest_in_order([1, 999, 2, 3]) == [0, 2, 3]
expect longest_in_order([5, 6, 1, 7]) == [0, 1, 3]

type FewTimes = List<u8> where it.size <= 8

test "no other choice keeps more, or as many within a part of the same time" (few: FewTimes) {
  times = few.map(time => Int(time))
  kept = longest_in_order(times)
  expect every i in 1..kept.size {
    kept[i - 1] < kept[i] and times[kept[i - 1]] <= times[kept[i]]
  }

  for choice in 0..1 << times.size {
    var chosen = List<Int>()
    for at, time in times {
      if (choice >> at) & 1 == 1 { chosen.push(time) }
    }

    if chosen.is_empty() or not chosen.is_sorted() { continue }
    expect chosen.size <= kept.size

    (start, end) = (times[kept[0]], times[kept[kept.size - 1]])
    if chosen.size == kept.size and chosen.all(time => start <= time <= end) {
      expect chosen.first() == start and chosen.last() == end
    }
  }
}
