// Why sorting puts each sample in its place on the grid.
part of simulation

// Number the grid's places row by row. Sorted samples with no repeats have rising numbers, so if
// there are as many samples as places, the nth sample is at the nth place.
proof fn full_grid_is_in_place(samples: [Sample], times: Axis, distances: Axis) {
  require samples.size == times.samples.size * distances.samples.size
  require every sample in samples { is_on_grid(sample, times, distances) }
  require every i in 1..samples.size { comes_before(samples[i - 1], samples[i]) }
  claim is_in_place(samples, times.samples, distances.samples)

  numbers = samples.map(sample => place_number(sample, times, distances))
  prove every i in 1..samples.size { numbers[i - 1] < numbers[i] } by {
    numbers_rise(samples[i - 1], samples[i], times, distances)
  }

  // Each is the number of a place, so there's no room to skip one.
  prove every i in 0..samples.size { 0 <= numbers[i] < samples.size }

  prove every i in 0..samples.size { numbers[i] == i } by { rises_by_at_least_one(numbers, 0, i) }

  prove every i in 0..samples.size {
    i / distances.samples.size < times.samples.size
      and samples[i].time == times.samples[i / distances.samples.size]
      and samples[i].distance == distances.samples[i % distances.samples.size]
  } by {
    number_gives_place(samples[i], times, distances)
  }
}

spec fn is_on_grid(sample: Sample, times: Axis, distances: Axis) -> Bool {
  times.samples.has(sample.time) and distances.samples.has(sample.distance)
}

spec fn comes_before(a: Sample, b: Sample) -> Bool {
  a.time < b.time or (a.time == b.time and a.distance < b.distance)
}

spec fn index_on(axis: Axis, value: Int) -> Int {
  claim 0 <= result < axis.samples.size
  claim if any sample in axis.samples { sample == value } { axis.samples[result] == value }

  axis.samples.find_where(sample => sample == value) else 0
}

spec fn place_number(sample: Sample, times: Axis, distances: Axis) -> Int {
  index_on(times, sample.time) * distances.samples.size + index_on(distances, sample.distance)
}

proof fn numbers_rise(a: Sample, b: Sample, times: Axis, distances: Axis) {
  require is_on_grid(a, times, distances), is_on_grid(b, times, distances), comes_before(a, b)
  claim place_number(a, times, distances) < place_number(b, times, distances)

  prove if a.time < b.time { index_on(times, a.time) < index_on(times, b.time) }
}

proof fn number_gives_place(sample: Sample, times: Axis, distances: Axis) {
  require is_on_grid(sample, times, distances)

  spec number = place_number(sample, times, distances)
  claim 0 <= number < times.samples.size * distances.samples.size
  claim number / distances.samples.size == index_on(times, sample.time)
  claim number % distances.samples.size == index_on(distances, sample.distance)
}

proof fn rises_by_at_least_one(numbers: [Int], from: Int, to: Int) {
  require 0 <= from <= to < numbers.size
  require every i in 1..numbers.size { numbers[i - 1] < numbers[i] }
  claim numbers[to] - numbers[from] >= to - from
}
