// Places times and sizes on a drawing, and chooses its ticks.
import ../rules/findings { Stretch }
import ../rules/readings { day, hour, minute }

// This maps the values from `low` to `high` onto the pixels from `start` to `end`.
pub data Scale { low: F64, high: F64, start: F64, end: F64 }

pub fn Scale.pixel(self, value: F64) -> F64 {
  if @high == @low { return (@start + @end) / 2.0 }
  (@start + (value - @low) / (@high - @low) * (@end - @start)).round_to(1)
}

pub fn Scale.value(self, pixel: F64) -> F64 {
  @low + (pixel - @start) / (@end - @start) * (@high - @low)
}

// Gives round values that are at least `spacing` pixels apart.
pub fn Scale.ticks(self, spacing: F64) -> List<F64> {
  least = (@high - @low) * spacing / (@end - @start).abs()
  if not (least > 0.0) { return [@low] }
  power = 10.0.pow(least.log10().floor())
  step = power * ([1.0, 2.0, 5.0].first_where(factor => factor * power >= least) else 10.0)
  first = (@low / step).ceil()
  count = ((@high / step).floor() - first + 1.0).to_int_clamped(0, 100)
  List.filled_by(count, i => (first + F64(i)) * step)
}

// Time runs across a frame, from `left` to `right`.
pub data Frame { window: Stretch, left: F64, right: F64, up: Scale }

fn Frame.across(self) -> Scale {
  Scale { low: F64(@window.from), high: F64(@window.to), start: @left, end: @right }
}

pub fn Frame.x(self, at: Int) -> F64 { @across().pixel(F64(at)) }
pub fn Frame.y(self, value: F64) -> F64 { @up.pixel(value) }
pub fn Frame.top(self) -> F64 { @up.end }
pub fn Frame.bottom(self) -> F64 { @up.start }
pub fn Frame.time_at(self, x: F64) -> Int { @across().value(x).round().to_int_clamped() }

const time_steps: List<Int> = [
  minute,
  5 * minute,
  15 * minute,
  hour,
  3 * hour,
  6 * hour,
  12 * hour,
  day,
  2 * day,
  4 * day,
  7 * day,
]

pub fn Frame.time_ticks(self) -> List<Int> {
  least = @time_at(@left + 64.0) - @window.from
  step = time_steps.first_where(size => size >= least) else least.ceil_div(7 * day) * 7 * day
  first = @window.from.ceil_div(step)
  List.filled_by(@window.to.floor_div(step) - first + 1, i => (first + i) * step)
}
