// Simulates some weeks of a server, and writes them out as the text that someone might paste.
import random
import time
import ./paste { Paste }
import ../rules/readings { minute }

// This is midnight on Monday, November 30, 2026.
const start = 1_795_996_800_000
const ticks_per_day = 144

// Sizes are in megabytes, and times are in days from the start.
pub data Server {
  seed: Int,
  base: F64,
  tooth: F64,
  days: Int = 21,
  // With no traffic, this share of a tooth is allocated between two readings.
  idle_share: F64 = 0.02,
  warm_up: F64 = 0.0,
  warm_up_half_life: F64 = 0.2,
  leak_per_day: F64 = 0.0,
  leak_per_million_requests: F64 = 0.0,
  leak_from_day: F64 = 0.0,
  jump: F64 = 0.0,
  jump_day: F64 = 0.0,
  // This much survives each clearing, until every seventh one frees it all.
  survivors: F64 = 0.0,
  restart_days: List<F64> = [],
  // If there is one, each restart has a note with the next build's number.
  first_build: Int? = none,
}

type Process { age: F64 = 0.0, lost: F64 = 0.0, garbage: F64 = 0.0, clearings: Int = 0 }

pub fn Server.record(self) -> Paste {
  var dice = random.new(@seed)
  var paste = Paste { readings: "time,memory_mb,requests\n" }
  var process = Process {}
  for tick in 0..=@days * ticks_per_day {
    at = start + tick * 10 * minute
    if @restart_days.find_where(days => tick_of(days) == tick) is some(i) {
      process = Process {}
      note = @first_build.map(first => " # build {first + i}") else ""
      paste.restarts += "{timestamp(at - 3 * minute)}{note}\n"
    }

    load = load_on(F64(tick) / F64(ticks_per_day)) * (0.9 + 0.2 * dice.float())
    requests = (14_000.0 * load).round()
    if tick == tick_of(@jump_day) { process.lost += @jump }
    if tick >= tick_of(@leak_from_day) { process.lost += @leak_in_a_tick(requests) }
    @serve(edit process, requests, luck: dice.float())
    megabytes = @in_use(process) + 2.0 * dice.normal()
    paste.readings += "{timestamp(at)},{megabytes.to_fixed(1)},{requests.to_fixed(0)}\n"
  }

  paste
}

fn Server.leak_in_a_tick(self, requests: F64) -> F64 {
  @leak_per_day / F64(ticks_per_day) + @leak_per_million_requests * requests / 1e6
}

fn Server.serve(self, edit process: Process, requests: F64, luck: F64) {
  process.age += 1.0 / F64(ticks_per_day)
  allocated = @tooth * (@idle_share + requests / 1e6)
  process.garbage += allocated
  if process.garbage > @tooth {
    // The clearing came at some moment since the last reading, so there's new garbage already.
    process.garbage = luck * allocated
    process.clearings += 1
  }
}

fn Server.in_use(self, process: Process) -> F64 {
  cached = @warm_up * (1.0 - (-process.age / @warm_up_half_life).exp2())
  @base + cached + process.lost + process.garbage + @survivors * F64(process.clearings % 7)
}

// Traffic peaks each afternoon, is light at weekends, and more than doubles for one day's sale.
fn load_on(days: F64) -> F64 {
  whole_days = days.to_int_clamped(0, 99)
  by_day = if whole_days == 16 { 2.3 } else if whole_days % 7 >= 5 { 0.3 } else { 1.0 }
  by_day * (1.0 + 0.7 * (360.0 * (days - 0.6)).to_radians().cos())
}

fn tick_of(days: F64) -> Int { (days * F64(ticks_per_day)).round().to_int_clamped() }

fn timestamp(at: Int) -> Text {
  moment = Moment.checked_from_ms(at) else panic("a sample's time is out of range")
  time.format(moment).first_bytes(16).replace("T", " ")
}
