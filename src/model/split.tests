test "leftover jars go to the largest fractions, and a tie to whoever is first" {
  expect by_time(10, [60, 20, 20]) == [6, 2, 2]
  expect by_time(7, [50, 30, 20]) == [4, 2, 1]
  expect by_time(5, [45, 0, 38, 17]) == [2, 0, 2, 1]
  expect by_time(2, [20, 20, 20]) == [1, 1, 0]
  expect by_time(0, [20]) == [0]
}

test "it matches the textbook method of largest remainders" (
  jars: u8,
  first: u8,
  others: List<u8>,
) {
  minutes: List<Size> = [Size(first) + 1] + others.map(worked => Size(worked))
  total = minutes.sum()
  var expected = minutes.map(worked => Size(worked * jars / total))
  by_fraction = List.filled_by(minutes.size, i => i).sorted_by(i => -Int(minutes[i] * jars % total))
  for i in by_fraction[..jars - expected.sum()] { expected[i] += 1 }
  expect by_time(jars, minutes) == expected
}
