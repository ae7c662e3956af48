// The distances, or the times, at which a simulation was sampled.

pub type Coordinate = Int where 0 <= it <= 1_000_000_000_000_000

// Each sample has a cell, which is the part of the axis that's nearer to it than to its neighbors.
pub type Axis { pub readonly samples: List<Coordinate> }
  claim @samples.size >= 2
  claim every i in 1..@samples.size { @samples[i - 1] < @samples[i] }

// Returns none unless there are two samples or more, in increasing order.
pub fn Axis.of(take samples: List<Coordinate>) -> Axis? {
  claim if result is some(axis) { axis.samples == samples }

  if samples.size < 2 { return none }
  for i in 1..samples.size {
    if samples[i] <= samples[i - 1] { return none }
  }

  Axis { samples }
}

pub fn Axis.size(self) -> Size { @samples.size }
pub fn Axis.first(self) -> Coordinate { @samples[0] }
pub fn Axis.last(self) -> Coordinate { @samples[@samples.size - 1] }

// A value that's exactly halfway between two samples is in the later one's cell.
pub spec fn Axis.is_in_cell(self, value: Int, cell: Int) -> Bool {
  0 <= cell < @samples.size
    and (cell == 0 or @samples[cell] - value <= value - @samples[cell - 1])
    and (cell == @samples.size - 1 or value - @samples[cell] < @samples[cell + 1] - value)
}

pub proof fn Axis.cell_is_nearest(self, value: Int, cell: Int) {
  require @is_in_cell(value, cell)
  claim every other in @samples { (@samples[cell] - value).abs() <= (other - value).abs() }
}

pub fn Axis.cell_at(self, value: Int) -> Size {
  claim @is_in_cell(value, result)

  after = @samples.partition_point(sample => sample <= value)
  if after == 0 { return 0 }
  if after < @samples.size and value >= @border_after(after - 1) { after } else { after - 1 }
}

// Where a cell ends and the next begins, or `limit` if that comes first.
pub fn Axis.cell_end(self, cell: Size, limit: Coordinate) -> Coordinate {
  if cell + 1 < @samples.size { min(@border_after(cell), limit) } else { limit }
}

fn Axis.border_after(self, cell: Size) -> Coordinate {
  require cell + 1 < @samples.size

  (@samples[cell] + @samples[cell + 1]).ceil_div(2)
}

// Simulators often sample the middle of each section, and so stop short of the line's ends. This
// allows for that, by one step of the grid at each end.
pub fn Axis.covers(self, from: Coordinate, to: Coordinate) -> Bool {
  first_step = @samples[1] - @first()
  last_step = @last() - @samples[@samples.size - 2]
  @first() - first_step <= from and to <= @last() + last_step
}
