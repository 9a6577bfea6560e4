import ./floors { Driver }
import ./fixtures { always, bent, finding_for, first_finding, ramp, sawtooth, warming, with_noise }
import ./readings { Reading, day, hour }
import ./runs { Recording, find_runs }
import ./traffic { Total }

test "a leak of 40 MB a day, with 1,400 MB to go, has 35 days left" {
  forecast = finding_for(ramp(11, 500.0, 10.0)).forecast else panic("there is no forecast")
  expect forecast.days() == 35.0
  expect forecast.time_after(forecast.days()) == 66 * hour + 35 * day

  // The teeth are 1,000 MB tall.
  expect forecast.peak_days() == 10.0
}

test "more traffic doesn't hurry a leak that isn't known to follow it" {
  runs = find_runs(Recording { readings: sawtooth(ramp(11, 500.0, 10.0)) })
  finding = examine(runs, always, Outlook { limit: 2000.0, traffic: 2.0 })[0]
  expect finding.forecast.map(it => it.days()) == 35.0
}

test "a floor that is already over the limit has no time left" {
  expect finding_for(ramp(11, 500.0, 10.0), limit: 550.0).forecast.map(it => it.days()) == 0.0
}

test "there is no forecast from five troughs, a level or falling floor, or without a limit" {
  expect finding_for(ramp(5, 500.0, 10.0)).forecast is none
  expect finding_for(ramp(20, 500.0, 0.0)).forecast is none
  expect finding_for(ramp(20, 500.0, -5.0)).forecast is none
  expect finding_for(ramp(20, 500.0, 10.0), limit: none).forecast is none
}

test "a trough that is right under a cursor is in the stretch" {
  heights = ramp(20, 500.0, 10.0)
  expect finding_for(heights, stretch: Stretch { from: 6 * hour, to: 36 * hour }).verdict == :rising
  expect finding_for(heights, stretch: Stretch { from: 6 * hour, to: 36 * hour - 1 }).verdict
    == :too_few
}

test "two level runs at different heights make no trend together" {
  readings = sawtooth(ramp(10, 500.0, 0.0) + ramp(10, 504.0, 0.0))
  runs = find_runs(Recording { readings, restarts: [64 * hour] })
  expect examine(runs, always, Outlook {}).map(finding => finding.verdict) == [:level, :level]
}

test "growth is divided among warm-up, jumps and the leak" {
  finding = finding_for([200.0, 400.0] + ramp(8, 500.0, 1.0) + ramp(8, 758.0, 1.0))
  expect finding.growth() == Growth { warm_up: 300.0, jumps: 250.0, steady: 15.0 }
}

test "growth from before a change of pace is kept apart, with its warm-up and jumps" {
  past = [200.0, 400.0] + bent([(19, 1.0), (1, 251.0), (20, 1.0)])

  // The second climb is too short for a floor.
  (count, steady) = each((10, 200.0), (3, 60.0))
  expect finding_for(past + ramp(count, 810.0, 20.0)).growth()
    == Growth { warm_up: 300.0, jumps: 250.0, earlier: 40.0, steady }
}

test "a stretch inside the warm-up gets no forecast" {
  finding = finding_for(warming(80, 4.0), stretch: Stretch { from: 0, to: 3 * day })
  expect finding.verdict == :warming_up and finding.forecast is none
}

// Counts the forecasts that a shape gets under a hundred different noises.
fn count_forecasts(heights: [F64]) -> Int {
  List
    .filled_by(100, seed => finding_for(with_noise(heights, 10.0, seed)))
    .count(finding => finding.forecast is not none)
}

test "noise, warm-up and jumps raise at most two false alarms in a hundred" {
  expect count_forecasts(ramp(80, 500.0, 0.0)) <= 2
  expect count_forecasts(ramp(8, 500.0, 0.0)) <= 2
  expect count_forecasts(warming(80, each(1.0, 3.0, 6.0, 12.0, 25.0))) <= 2
}

test "a jump of any size that clears the noise is rarely taken for a leak" {
  expect count_forecasts(ramp(60, 500.0, 0.0) + ramp(20, each(530.0, 560.0, 800.0), 0.0)) <= 2
}

test "a leak is always found under noise, warm-up or a jump" {
  expect count_forecasts(ramp(80, 500.0, 0.5)) == 100
  expect count_forecasts(warming(80, 2.0, leak: 1.0)) == 100
  expect count_forecasts(ramp(40, 500.0, 1.0) + ramp(40, 840.0, 1.0)) == 100
}

test "any readings at all give findings whose figures are finite" (rows: List<(u8, u8, u8)>) {
  var recording = Recording {}, at = 0, requests = 0.0
  for i, (gap, size, count) in rows {
    at += Int(gap) * hour
    requests += F64(count)
    recording.readings.push(Reading { at, megabytes: F64(Int(size) + 9 * i + 900 * (i % 2)) })
    recording.totals.push(Total { at, requests })
  }

  for finding in examine(
    find_runs(recording),
    Stretch { from: 0, to: at },
    Outlook { limit: 4e3 },
  ) {
    growth = finding.growth()
    expect (growth.warm_up + growth.jumps + growth.steady).is_finite()
    if finding.forecast is some(forecast) {
      expect 0.0 <= forecast.soonest_days() <= forecast.days() <= forecast.latest_days() < 1e30
    }
  }
}

// This is what a run may have been through before the part that a test is about.
type Past = nothing | warm_up | jump | drop | climb | fall | bump

fn legs_of(past: Past) -> List<(Int, F64)> {
  match past {
    :nothing => []
    :warm_up => [(1, 160.0), (1, 80.0), (1, 40.0), (1, 20.0), (1, 10.0)]
    :jump => [(12, 0.0), (1, 300.0)]
    :drop => [(12, 0.0), (1, -200.0)]
    :climb => [(12, 0.0), (12, 10.0)]
    :fall => [(20, -5.0)]
    :bump => [(12, 0.0), (10, 10.0), (10, -10.0)]
  }
}

// The troughs are six hours apart, so a gain at each is a quarter of that in a day.
type Gain = Int where 1 <= it <= 100
type Rest = Int where 12 <= it <= 2000
type Length = Int where 6 <= it <= 100

fn has_jump(troughs: [Trough]) -> Bool {
  troughs.any(trough => trough.level != troughs[0].level or trough.role() == :stray)
}

test "a floor that ends in a steady climb is a leak at that pace, whatever came before" (
  past: Past,
  rest: Rest,
  length: Length,
  gain: Gain,
) {
  finding = finding_for(bent(legs_of(past) + [(rest, 0.0), (length, F64(gain))]))
  expect finding.forecast is some(forecast) and forecast.per_day.is_near(4.0 * F64(gain), 0.01)
}

test "a climb that's well clear of its noise is never called level" (
  past: Past,
  rest: Rest,
  length: Length,
  gain: Gain,
  seed: u8,
) {
  heights = bent(legs_of(past) + [(rest, 0.0), (length, F64(gain))])
  expect finding_for(with_noise(heights, 0.2 * F64(gain), seed)).verdict == :rising
}

test "an even climb that has stopped is no jump, and gets no forecast" (
  past: Past,
  rest: Rest,
  length: Length,
  gain: Gain,
  after: Length,
) {
  // Three troughs are enough for the climb, and for the stop.
  finding =
    finding_for(bent(legs_of(past) + [(rest, 0.0), (length - 3, F64(gain)), (after - 3, 0.0)]))
  expect finding.forecast is none
  expect not has_jump(finding.troughs.last_items(length + after))
}

test "a leak that doubles or halves its pace is forecast at the new one" (
  before: Length,
  after: Length,
  gain: Gain,
) {
  now = each(2.0, 0.5) * F64(gain)
  finding = finding_for(bent([(before, F64(gain)), (after, now)]))
  expect finding.forecast is some(forecast) and forecast.per_day.is_near(4.0 * now, 0.01)
}

test "a late leak follows whichever has driven it since it began" {
  driver = each(Driver.time, Driver.traffic)
  requests = List.filled_by(60, i => F64(1000 * (i / 2) + 800 * (i % 2)))
  heights = List.filled_by(60, i => {
    500.0 + max(0.0, if driver == :time { 10.0 * F64(i - 40) } else { requests[i] / 50.0 - 400.0 })
  })

  totals = List.filled_by(60, i => Total { at: 6 * (i + 1) * hour, requests: requests[i] })
  finding = first_finding(Recording { readings: sawtooth(heights), totals })
  expect finding.floor is some(floor) and floor.driver == driver and floor.troughs.size == 20
}

type HalfLives = Int where 3 <= it <= 8

test "a fading climb gets no forecast, however short it is and whenever it begins" (
  length: Length,
  half_lives: HalfLives,
  rest: Rest?,
) {
  heights = ramp(rest else 0, 500.0, 0.0) + warming(length, F64(length - 1) / F64(half_lives))
  expect finding_for(heights).forecast is none
}

test "a climb that fades to a steady leak is a leak, however short the run" (
  length: Length,
  gain: Gain,
) {
  warm_up = [(1, 80.0), (1, 50.0), (1, 30.0), (1, 20.0)].map(leg => (1, leg.1 + F64(gain)))
  expect finding_for(bent(warm_up + [(length, F64(gain))])).verdict == :rising
}

test "a jump that's still settling gets no forecast" {
  expect finding_for(ramp(12, 500.0, 0.0) + warming(11, 10.0 / 7.0)).forecast is none
}

test "all the growth of a fading climb counts as warm-up" {
  growth = finding_for(warming(9, 2.0)).growth()
  expect growth.warm_up.is_near(375.0, 25.0) and growth.steady == 0.0 and growth.earlier is none
}

test "under noise, a short warm-up is still told from a short leak" {
  expect count_forecasts(warming(each(7, 9), 1.5)) <= 2
  expect count_forecasts(ramp(7, 500.0, 20.0)) == 100
  expect count_forecasts(warming(20, 2.0, leak: 20.0)) == 100
}

test "a floor that climbs in spells hasn't leveled off while one is under way" (
  rest: Rest,
  length: Length,
) {
  spells = [(14, 0.0), (10, 10.0), (14, 0.0), (10, 10.0)]
  expect finding_for(bent(spells.list() + [(each(15, rest), 0.0), (length, 2.0)])).verdict
    == :rising
}

test "a rest that stands out from the spells doesn't hide the one after it" {
  heights = bent([(8, 0.0), (20, 10.0), (8, 0.0), (20, 10.0), (25, 0.0), (6, 10.0)])
  expect finding_for(heights).forecast?.per_day == 40.0
}

test "seven troughs that end in a climb aren't called level" {
  finding = finding_for(bent([(3, 0.0), (3, 10.0)]))
  expect finding.verdict == :too_few and finding.bend?.is_faster == true
}

// Each deep clearing frees what the partial ones before it left, and is `gain` above the last.
fn second_sawtooth(teeth: Int, width: Int, gain: F64) -> List<F64> {
  List.filled_by(teeth * width + 1, i => 500.0 + gain * F64(i / width) + 20.0 * F64(i % width))
}

test "a floor that's flat for weeks after its last deep clearing gets no forecast" {
  expect finding_for(second_sawtooth(10, 6, 20.0) + ramp(100, 700.0, 0.0)).forecast is none
}

test "a floor that climbs for weeks after its last deep clearing is a leak" {
  expect finding_for(second_sawtooth(8, 6, 0.0) + ramp(60, 520.0, 20.0)).verdict == :rising
}

type Teeth = Int where 3 <= it <= 30
type Width = Int where 6 <= it <= 30
type Drift = Int where -5 <= it <= 20

test "once the deep clearings have stopped, the floor is what the troughs have done since" (
  teeth: Teeth,
  width: Width,
  drift: Drift,
  length: Length,
  gain: Gain,
) {
  past = second_sawtooth(teeth, width, F64(drift))
  pace = each(F64(gain), 0.0, -2.0)
  since_then = ramp(2 * width + length - 6, past[past.size - 1] + pace, pace)
  finding = finding_for(past + since_then)
  expect (finding.forecast is not none) == (pace > 0.0)
  expect finding.troughs.last_items(since_then.size).all(trough => trough.role() != :partial)
}

test "a deep clearing that's only late raises no alarm" (teeth: Teeth, width: Width) {
  finding = finding_for(second_sawtooth(teeth, width, 0.0) + ramp(2 * width - 1, 520.0, 20.0))
  expect finding.forecast is none and finding.troughs_to_fit().size == teeth
}

test "a jump that's not much more than the run's earlier rises is still a jump" {
  finding = finding_for(bent([(20, 20.0), (10, 0.0), (1, 50.0), (10, 0.0)]))
  expect finding.forecast is none and finding.jumps().size == 1
}

// A job takes memory for `busy` troughs, and gives some back in one or two steps of three troughs
// or more. It has run `rounds` times.
type Spell = Int where 3 <= it <= 18
type Taken = Int where 100 <= it <= 400
type Rounds = Int where 5 <= it <= 30
type Job { idle: Spell, busy: Spell, taken: Taken, rounds: Rounds, gives_back_twice: Bool }

fn Job.heights(self, kept: F64) -> List<F64> {
  taken = F64(@taken)
  halfway = ramp(if @gives_back_twice { 3 } else { 0 }, (taken + kept) / 2.0, 0.0)
  round = ramp(@idle, 0.0, 0.0) + ramp(@busy, taken, 0.0) + halfway
  List.filled_by(
    @rounds * round.size,
    i => 500.0 + kept * F64(i / round.size) + round[i % round.size],
  )
}

type Percent = Int where 50 <= it <= 100

test "a floor that keeps stepping up is a leak at what it keeps, whatever comes back" (
  job: Job,
  percent: Percent,
  more: u8,
  seed: u8,
) {
  kept = F64(job.taken * percent) / 100.0
  heights = with_noise(job.heights(kept), each(0.0, 2.0), seed)
  per_day = 4.0 * kept * F64(job.rounds) / F64(heights.size)
  finding = finding_for(heights[..heights.size - more % (heights.size / job.rounds)])
  expect finding.forecast is some(forecast) and forecast.per_day.is_near(per_day, 0.25 * per_day)
}

test "one that gives it all back is no leak" (job: Job, more: u8) {
  heights = job.heights(0.0)
  expect finding_for(heights[..heights.size - more % (heights.size / job.rounds)]).forecast is none
}

test "a job that has stopped keeping any for weeks gets no forecast" (more: u8) {
  heights = List.filled_by(200 + more % 6, i => F64(500 + 100 * min(8, i / 6) + 120 * (i / 3 % 2)))
  expect finding_for(heights).forecast is none
}
