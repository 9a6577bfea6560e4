// Carries a rising floor forward to the limit.
import ./floors { Floor, trend_of }
import ./readings { day }
import ./statistics { median }

// `traffic` is the traffic to come, as a multiple of the stretch's average.
pub data Outlook { limit: F64? = none, traffic: F64 = 1.0 }

// The days are counted from `at`, which is the time of the floor's last trough.
pub data Forecast {
  at: Int,
  height: F64,
  limit: F64,
  per_day: F64,
  // These are the ends of the slope's margin of error.
  slowest: F64,
  fastest: F64,
  tooth_height: F64,
}

// A straight line says nothing useful about a date beyond ten years.
pub const most_days = 3650.0

// It starts where the floor's line ends, and goes on at that line's pace. The traffic to come only
// matters to a floor that follows traffic.
pub spec fn carries_on(forecast: Forecast, floor: Floor, traffic: F64) -> Bool {
  trend = trend_of(floor)
  times = if floor.driver == :traffic { traffic } else { 1.0 }
  forecast.at == floor.troughs[floor.troughs.size - 1].reading.at
    and identical(forecast.height, trend.height)
    and identical(forecast.per_day, times * trend.per_day)
    and identical(forecast.slowest, times * (trend.per_day - trend.margin))
    and identical(forecast.fastest, times * (trend.per_day + trend.margin))
}

pub fn project(floor: Floor, limit: F64, traffic: F64) -> Forecast {
  claim carries_on(result, floor, traffic) and identical(result.limit, limit)

  scale = if floor.driver == :traffic { traffic } else { 1.0 }
  Forecast {
    at: floor.last().reading.at,
    height: floor.final_height(),
    limit,
    per_day: scale * floor.per_day(),
    slowest: scale * (floor.per_day() - floor.margin_per_day()),
    fastest: scale * (floor.per_day() + floor.margin_per_day()),
    tooth_height: median(
      floor.troughs.last_items(10).map(trough => trough.peak - trough.megabytes())
    ),
  }
}

pub fn Forecast.days(self) -> F64 {
  claim is_time_to_limit(self, @per_day, result)

  days_to_climb(@limit - @height, @per_day)
}

pub fn Forecast.soonest_days(self) -> F64 {
  claim is_time_to_limit(self, @fastest, result)

  days_to_climb(@limit - @height, @fastest)
}

pub fn Forecast.latest_days(self) -> F64 {
  claim is_time_to_limit(self, @slowest, result)

  days_to_climb(@limit - @height, @slowest)
}

// Climbing at that pace for that many days takes the floor to the limit, to a hundredth of a
// megabyte. This leaves out sizes over an exabyte, and paces under about a byte in three years.
spec fn is_time_to_limit(forecast: Forecast, per_day: F64, days: F64) -> Bool {
  Forecast { height, limit, .. } = forecast
  if not (height.abs() <= 1e12 and 0.0 <= limit <= 1e12 and 1e-9 <= per_day <= 1e30) { return true }
  if height >= limit { return days == 0.0 }
  days >= 0.0 and (height + per_day * days - limit).abs() <= 0.01
}

// The peaks get there first. That ends a process whose clearing doesn't know about the limit.
pub fn Forecast.peak_days(self) -> F64 { days_to_climb(@limit - @height - @tooth_height, @per_day) }

// This is when the floor reaches the limit, to the nearest millisecond.
pub fn Forecast.date(self) -> Int? {
  claim if @days() >= 0.0 { (result is none) == (@days() > 3650.0) }
  claim if result is some(date) { (@days() * 86_400_000.0).round().to_int() == date - @at }

  @time_after(@days())
}

pub fn Forecast.time_after(self, days: F64) -> Int? {
  if not (days <= most_days) { return none }
  @at + (try (days * F64(day)).round().to_int())
}

fn days_to_climb(megabytes: F64, per_day: F64) -> F64 { max(0.0, megabytes) / per_day }
