// Request counts, turned into a running total that can be read at any time.
import ./readings { Instant }

pub type Requests = F64 where 0.0 <= it <= 1e18

pub data Count { at: Instant, requests: Requests }
pub data Total { at: Instant, requests: F64 }

pub table CountKind | label: Str {
  per_row           | "requests since the row before"
  running_total     | "a running total"
  per_second        | "requests per second"
}

// A counter nearly always climbs, and falls only when it's reset. Only a rate has fractions.
pub fn guess_kind(counts: [Count]) -> CountKind {
  var rises = 0, falls = 0
  for i in 1..counts.size {
    if counts[i].requests > counts[i - 1].requests { rises += 1 }
    if counts[i].requests < counts[i - 1].requests { falls += 1 }
  }

  if rises > 8 * falls and 10 * rises >= counts.size { return :running_total }
  if counts.any(count => count.requests != count.requests.floor()) { :per_second } else { :per_row }
}

// The counts have to be in order of time. The total is 0 at the first of them.
pub fn running_totals(counts: [Count], kind: CountKind) -> List<Total> {
  var totals = List<Total>()
  var requests = 0.0
  for i, count in counts {
    if i > 0 { requests += served_between(counts[i - 1], count, kind) }
    totals.push(Total { at: count.at, requests })
  }

  totals
}

fn served_between(before: Count, now: Count, kind: CountKind) -> F64 {
  match kind {
    :per_row => now.requests
    :per_second => now.requests * F64(now.at - before.at) / 1000.0
    // A counter that has fallen was reset, and has counted up from zero since.
    :running_total if now.requests < before.requests => now.requests
    :running_total => now.requests - before.requests
  }
}

// Requests are taken to arrive evenly between two counts. The first and last rates are carried on
// for one more interval, and beyond that the total is unknown.
pub fn total_at(totals: [Total], at: Int) -> F64? {
  if totals.size < 2 { return none }
  next = totals.partition_point(total => total.at < at).clamp(1, totals.size - 1)
  (before, after) = (totals[next - 1], totals[next])
  share = F64(at - before.at) / F64(after.at - before.at)
  if not (-1.0 <= share <= 2.0) { return none }
  before.requests + share * (after.requests - before.requests)
}
