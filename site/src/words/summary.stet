// Puts a finding into words. Its cautions are in cautions.stet.
import ./format
import ../rules/findings { Finding }
import ../rules/floors { Driver, Floor, fewest_troughs }
import ../rules/forecasts { Forecast }

pub data Fact { key label: Text, value: Text, note: Text }

pub fn headline(finding: Finding) -> Text {
  match finding.verdict {
    :too_few => "Too few troughs to tell"
    :warming_up => "Still warming up"
    :level => level_headline(finding)
    :falling => "The floor is falling"
    :given_back => "It grew, and was given back"
    :leveled_off => "It grew, and has leveled off"
    :rising => leak_headline(finding.floor?.driver else :unknown)
  }
}

table leak_headline(driver: Driver) -> Str {
  :time    => "A leak that follows time"
  :traffic => "A leak that follows traffic"
  else     => "A leak"
}

fn level_headline(finding: Finding) -> Text {
  jumps = finding.jumps().size
  if jumps == 1 { return "A one-time jump, and no sign of a leak" }
  if jumps > 1 { return "{jumps} jumps, and no sign of a leak" }
  if finding.growth().warm_up > 0.0 {
    "A warm-up, and no sign of a leak"
  } else {
    "The floor is level"
  }
}

// Says where the figures start, if a change of pace or a warm-up puts that after the first cursor.
pub fn measured_since(finding: Finding) -> Text? {
  if finding.bend is some(bend) {
    return "Measured since {format.moment(bend.at)}, when the pace changed."
  }

  if not finding.has_warm_up() { return none }
  "Measured since {format.moment((try finding.floor).first().reading.at)}, after the opening climb."
}

pub fn facts(finding: Finding) -> List<Fact> {
  var found = List<Fact>()
  if finding.floor is some(floor) {
    found.push(slope_fact(floor))
    if finding.has_trend() and finding.verdict != :falling { found.push(driver_fact(floor)) }
  }

  found + [limit_fact(finding)]
}

fn slope_fact(floor: Floor) -> Fact {
  Fact {
    label: "The floor's slope",
    value: "{format.change(floor.per_day())} a day",
    note: "Give or take {format.size(floor.margin_per_day())}, from {floor.troughs.size.with_commas()} troughs.",
  }
}

fn driver_fact(floor: Floor) -> Fact {
  note: Text = match floor.driver {
    :traffic => "{format.change_per_request(floor.line().slope)} a request."
    :time => "{format.change(floor.per_day() / 24.0)} an hour, busy or not."
    :either => "Both fit about as well. Try a stretch with busy and quiet days."
    :unknown => "No request counts cover all of this stretch."
  }

  Fact { label: "Growth follows", value: driver_name(floor.driver), note }
}

pub table driver_name(driver: Driver) -> Str {
  :time    => "Time"
  :traffic => "Traffic"
  else     => "Can't tell"
}

fn limit_fact(finding: Finding) -> Fact {
  forecast = finding.forecast else return Fact {
    label: "Reaches the limit",
    value: "No forecast",
    note: why_no_forecast(finding),
  }

  label = if finding.ended_at is none {
    "Reaches the limit"
  } else {
    "Would have reached the limit"
  }

  Fact { label, value: limit_date(forecast), note: time_left(forecast) }
}

// The time of day is only given for a date that's close.
pub fn limit_date(forecast: Forecast) -> Text {
  if forecast.days() == 0.0 { return "Already" }
  at = forecast.date() else return "In over ten years"
  if forecast.days() < 2.0 {
    "{format.full_date(at)} {format.clock(at)}"
  } else {
    format.full_date(at)
  }
}

fn time_left(forecast: Forecast) -> Text {
  if forecast.days() == 0.0 or forecast.date() is none {
    return "The floor is at {format.size(forecast.height)}."
  }

  (soonest, latest) =
    (format.duration(forecast.soonest_days()), format.duration(forecast.latest_days()))
  range = if soonest == latest { "" } else { " ({soonest} to {latest})" }
  peaks = if forecast.peak_days() == 0.0 {
    "already"
  } else {
    "after {format.duration(forecast.peak_days())}"
  }

  "{format.duration(forecast.days())} after the last fitted trough{range}. The peaks touch it {peaks}."
}

fn why_no_forecast(finding: Finding) -> Text {
  match finding.verdict {
    :too_few if finding.bend is not none => "A floor takes {fewest_troughs} troughs, and the new pace has {finding.troughs_to_fit().size}."
    :too_few => "A floor takes {fewest_troughs} troughs, and this stretch has {finding.troughs_to_fit().size} to fit."
    :warming_up => "The climb is fading, as it does while caches fill."
    :level => "The slope is too slight to tell from level."
    :falling => "A falling floor never gets there."
    :given_back => "Drops took back at least half of the growth."
    :leveled_off => "The later troughs show no clear rise."
    :rising => "Enter a memory limit to get one."
  }
}
