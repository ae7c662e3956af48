// Colors each pixel of the plot by its holdup.
import shading { Rgb, srgb }
import ./axis { Axis, Coordinate }
import ./canvas { Canvas }
import ./layout { Layout, Scale }
import ./simulation { Grid, Sample }

pub type Holdup = F32 where 0 <= it <= 1

pub fn held(raw: F32) -> Holdup {
  claim if 0 <= raw <= 1 { result == raw }
  claim if raw < 0 { result == 0 }
  claim if raw > 1 { result == 1 }

  shading.saturate(raw)
}

// From dry to full. It darkens all the way, so that it still reads in gray or without color vision.
const ramp = [
  srgb(0xfbf8e6),
  srgb(0xc5e6b9),
  srgb(0x6fc6bd),
  srgb(0x2c9cc0),
  srgb(0x2364aa),
  srgb(0x1f3585),
  srgb(0x0b1747),
]

pub fn color_of(holdup: Holdup) -> Rgb {
  along = holdup * F32(ramp.size - 1)
  stop = along.to_int_clamped(0, ramp.size - 2)
  ramp[stop].mix(ramp[stop + 1], along - F32(stop))
}

pub fn paint(edit canvas: Canvas, layout: Layout, grid: Grid) {
  require canvas.width == layout.width and canvas.height == layout.height
  claim never panics
  claim canvas.width == layout.width and canvas.height == layout.height
  claim every sample in grid.samples {
    if is_on_plot(sample, grid, layout) { is_shown(sample, canvas, layout) }
  }

  plot = layout.plot()
  column_sources = sources(grid.distances, layout.across)
  for y, rows in sources(grid.times, layout.down) {
    invariant every sample in grid.samples {
      if is_on_plot(sample, grid, layout) and layout.down.pixel_of(sample.time) < plot.top + y {
        is_shown(sample, canvas, layout)
      }
    }

    holdups = pixel_row(grid, rows, column_sources)
    paint_row(edit canvas, plot.left, plot.top + y, holdups)

    // A sample in this row of pixels is among the sources of its pixel, both down and across.
    prove every i, sample in grid.samples {
      if is_on_plot(sample, grid, layout) and layout.down.pixel_of(sample.time) == plot.top + y {
        is_shown(sample, canvas, layout)
      }
    } by {
      spec (row, column) = (i / grid.distances.samples.size, i % grid.distances.samples.size)
      spec x = layout.across.pixel_of(sample.distance) - plot.left
      prove column_sources[x].has(column)
      prove identical(grid.at(row, column), sample)
      color_is_as_wet(holdups[x], sample)
    }
  }
}

spec fn is_on_plot(sample: Sample, grid: Grid, layout: Layout) -> Bool {
  must_show(sample.time, grid.times, layout.down)
    and must_show(sample.distance, grid.distances, layout.across)
}

// The sample is in the span, or else it's within a pixel of an end and none is nearer to that end.
spec fn must_show(sample: Int, axis: Axis, scale: Scale) -> Bool {
  (low, high) = (scale.span.low, scale.span.high)
  if low <= sample <= high { return true }
  end = if sample < low { low } else { high }
  (sample - end).abs() * scale.pixels <= high - low
    and every other in axis.samples { (sample - end).abs() <= (other - end).abs() }
}

// The sample's pixel has the color of a holdup that's at least the sample's own.
spec fn is_shown(sample: Sample, canvas: Canvas, layout: Layout) -> Bool {
  (x, y) = (layout.across.pixel_of(sample.distance), layout.down.pixel_of(sample.time))
  canvas.pixel(x, y) is some(color) and is_as_wet(color, sample)
}

spec fn is_as_wet(color: Rgb, sample: Sample) -> Bool {
  opaque
  any holdup: Holdup {
    holdup >= held(F32(sample.holdup)) and identical(color, color_of(holdup))
  }
}

proof fn color_is_as_wet(holdup: Holdup, sample: Sample) {
  require holdup >= held(F32(sample.holdup))
  claim is_as_wet(color_of(holdup), sample)
}

fn paint_row(edit canvas: Canvas, left: Int, y: Int, holdups: [Holdup]) {
  require canvas.has(left, y) and holdups.size <= canvas.width - left
  claim canvas.width == old canvas.width and canvas.height == old canvas.height
  claim every x, holdup in holdups { identical(canvas.pixel(left + x, y), some(color_of(holdup))) }
  claim every column in 0..canvas.width {
    every row in 0..canvas.height {
      row == y or identical(canvas.pixel(column, row), (old canvas).pixel(column, row))
    }
  }

  for x, holdup in holdups { canvas.set(left + x, y, color_of(holdup)) }
}

fn pixel_row(grid: Grid, rows: Source, column_sources: [Source]) -> List<Holdup> {
  proved require rows.fits(grid.times)
  proved require every columns in column_sources { columns.fits(grid.distances) }
  claim result.size == column_sources.size
  claim every x, columns in column_sources {
    every row in 0..grid.times.samples.size {
      every column in 0..grid.distances.samples.size {
        if rows.has(row) and columns.has(column) {
          result[x] >= held(F32(grid.at(row, column).holdup))
        }
      }
    }
  }

  holdups = List.filled_by(grid.distances.size(), column => {
    rows.read(row => F32(grid.at(row, column).holdup))
  })

  column_sources.map(columns => held(columns.read(column => holdups[column])))
}

// The samples that one row or column of pixels shows. A pixel that has samples in it shows the
// wettest, since picking one or averaging would hide a thin slug.
type Source = wettest(first: Size, last: Size) | between(before: Size, share: F32)

spec fn Source.has(self, i: Int) -> Bool { self is :wettest(first, last) and first <= i <= last }

spec fn Source.fits(self, axis: Axis) -> Bool {
  match self {
    :between(before, _) => before + 1 < axis.samples.size
    :wettest(first, last) => first <= last < axis.samples.size
  }
}

fn Source.read(self, holdup: fn(Size) -> F32) -> F32 {
  claim if self is :wettest(first, last) and first <= last {
    if every i in first..=last { not holdup(i).is_nan() } {
      every i in first..=last { result >= holdup(i) }
    }
  }

  match self {
    :between(before, share) => shading.mix(holdup(before), holdup(before + 1), share)
    :wettest(first, last) => {
      var most = holdup(first)
      for i in first + 1..=last { most = max(most, holdup(i)) }
      most
    }
  }
}

fn sources(axis: Axis, scale: Scale) -> List<Source> {
  claim result.size == scale.pixels
  claim every source in result { source.fits(axis) }
  claim every i, sample in axis.samples {
    if must_show(sample, axis, scale) { result[scale.pixel_of(sample) - scale.first_pixel].has(i) }
  }

  var found = List.filled_by(scale.pixels, n => interpolation(axis, scale.value_at(n)))
  for i, sample in axis.samples {
    if not has_pixel(sample, axis, scale) { continue }
    edit source = found[scale.pixel_of(sample) - scale.first_pixel]
    source = if source is :wettest(first, _) { :wettest(first, i) } else { :wettest(i, i) }
  }

  found
}

// A sample that's just beyond the span goes in the end pixel if it's the nearest to that end.
// Otherwise that pixel's other samples would hide a thin slug at the inlet or the outlet.
fn has_pixel(sample: Coordinate, axis: Axis, scale: Scale) -> Bool {
  claim result == must_show(sample, axis, scale)

  end = sample.clamp(scale.span.low, scale.span.high)
  if sample == end { return true }
  nearest = axis.cell_at(end)
  proof axis.cell_is_nearest(end, nearest)
  pixel_length = (scale.span.high - scale.span.low) / scale.pixels
  (sample - end).abs() <= min(pixel_length, (axis.samples[nearest] - end).abs())
}

// Beyond the ends of the axis, this gives the sample at that end.
fn interpolation(axis: Axis, value: F64) -> Source {
  after = axis.samples.partition_point(sample => F64(sample) <= value).clamp(1, axis.size() - 1)
  (low, high) = (F64(axis.samples[after - 1]), F64(axis.samples[after]))
  :between(after - 1, shading.saturate(F32((value - low) / (high - low))))
}
