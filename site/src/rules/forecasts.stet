// Carries a rising floor forward to the limit.
import ./floors { Floor }
import ./readings { day }
import ./statistics { median }

// `traffic` is the traffic to come, as a multiple of the stretch's average.
pub data Outlook { limit: F64? = none, traffic: F64 = 1.0 }

// The days are counted from `at`, which is the time of the floor's last trough.
pub data Forecast {
  at: Int,
  height: F64,
  limit: F64,
  per_day: F64,
  // These are the ends of the slope's margin of error.
  slowest: F64,
  fastest: F64,
  tooth_height: F64,
}

// A straight line says nothing useful about a date beyond ten years.
pub const most_days = 3650.0

pub fn project(floor: Floor, limit: F64, traffic: F64) -> Forecast {
  scale = if floor.driver == :traffic { traffic } else { 1.0 }
  Forecast {
    at: floor.last().reading.at,
    height: floor.final_height(),
    limit,
    per_day: scale * floor.per_day(),
    slowest: scale * (floor.per_day() - floor.margin_per_day()),
    fastest: scale * (floor.per_day() + floor.margin_per_day()),
    tooth_height: median(
      floor.troughs.last_items(10).map(trough => trough.peak - trough.megabytes())
    ),
  }
}

pub fn Forecast.days(self) -> F64 { days_to_climb(@limit - @height, @per_day) }
pub fn Forecast.soonest_days(self) -> F64 { days_to_climb(@limit - @height, @fastest) }
pub fn Forecast.latest_days(self) -> F64 { days_to_climb(@limit - @height, @slowest) }

// The peaks get there first. That ends a process whose clearing doesn't know about the limit.
pub fn Forecast.peak_days(self) -> F64 { days_to_climb(@limit - @height - @tooth_height, @per_day) }

pub fn Forecast.time_after(self, days: F64) -> Int? {
  if not (days <= most_days) { return none }
  @at + (try (days * F64(day)).round().to_int())
}

fn days_to_climb(megabytes: F64, per_day: F64) -> F64 { max(0.0, megabytes) / per_day }
