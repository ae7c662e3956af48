// Colors each pixel of the plot by its holdup.
import shading { Rgb, srgb }
import ./axis { Axis }
import ./canvas { Canvas }
import ./layout { Layout, Scale }
import ./simulation { Grid }

pub type Holdup = F32 where 0 <= it <= 1

pub fn held(raw: F32) -> Holdup {
  claim if 0 <= raw <= 1 { result == raw }
  claim if raw < 0 { result == 0 }
  claim if raw > 1 { result == 1 }

  shading.saturate(raw)
}

// From dry to full. It darkens all the way, so that it still reads in gray or without color vision.
const ramp = [
  srgb(0xfbf8e6),
  srgb(0xc5e6b9),
  srgb(0x6fc6bd),
  srgb(0x2c9cc0),
  srgb(0x2364aa),
  srgb(0x1f3585),
  srgb(0x0b1747),
]

pub fn color_of(holdup: Holdup) -> Rgb {
  along = holdup * F32(ramp.size - 1)
  stop = along.to_int_clamped(0, ramp.size - 2)
  ramp[stop].mix(ramp[stop + 1], along - F32(stop))
}

pub fn paint(edit canvas: Canvas, layout: Layout, grid: Grid) {
  plot = layout.plot()
  column_sources = sources(grid.distances, layout.across)
  for y, rows in sources(grid.times, layout.down) {
    holdups = List.filled_by(grid.distances.size(), column => {
      rows.read(row => F32(grid.at(row, column).holdup))
    })

    for x, columns in column_sources {
      canvas.set(
        plot.left + x,
        plot.top + y,
        color_of(held(columns.read(column => holdups[column]))),
      )
    }
  }
}

// The samples that one row or column of pixels shows. A pixel that has samples in it shows the
// wettest, since picking one or averaging would hide a thin slug.
type Source = wettest(first: Size, last: Size) | between(before: Size, share: F32)

fn Source.read(self, holdup: fn(Size) -> F32) -> F32 {
  match self {
    :between(before, share) => shading.mix(holdup(before), holdup(before + 1), share)
    :wettest(first, last) => {
      var most = holdup(first)
      for i in first + 1..=last { most = max(most, holdup(i)) }
      most
    }
  }
}

fn sources(axis: Axis, scale: Scale) -> List<Source> {
  var found = List.filled_by(scale.pixels, n => interpolation(axis, scale.value_at(n)))
  for i, sample in axis.samples {
    if sample < scale.span.low or sample > scale.span.high { continue }
    edit source = found[scale.pixel_of(sample) - scale.first_pixel]
    source = if source is :wettest(first, _) { :wettest(first, i) } else { :wettest(i, i) }
  }

  found
}

// Beyond the ends of the axis, this gives the sample at that end.
fn interpolation(axis: Axis, value: F64) -> Source {
  after = axis.samples.partition_point(sample => F64(sample) <= value).clamp(1, axis.size() - 1)
  (low, high) = (F64(axis.samples[after - 1]), F64(axis.samples[after]))
  :between(after - 1, shading.saturate(F32((value - low) / (high - low))))
}
