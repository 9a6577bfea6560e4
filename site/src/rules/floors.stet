// A floor is the trend beneath some troughs, fitted both against time and against traffic.
import ./line { Line, Point, fit_line, is_least_squares }
import ./readings { Reading }
import ./troughs { Trough }

pub const fewest_troughs = 6

// A floor that moves by no more than this share of its height hasn't moved, however clean its
// troughs are. The claims spell the number out, so that a slip here can't change them too.
pub const least_move = 0.001

// What the floor follows. It's `either` if both fit about as well, and `unknown` without counts.
pub type Driver = time | traffic | either | unknown

// Only `fit_floor` makes one, so `troughs` is all that the lines were fitted to.
pub type Floor {
  pub readonly troughs: List<Trough>,
  // The slope is in megabytes a day.
  pub readonly by_time: Line,
  // The slope is in megabytes a request.
  pub readonly by_traffic: Line?,
  pub readonly driver: Driver,
}
  claim @troughs.size >= fewest_troughs
  // Each line is the least-squares line of these troughs, and of all of them.
  claim is_least_squares(@by_time, against_days(@troughs))
    and @by_time.heights.size == @troughs.size
  claim if @by_traffic is some(line) {
    is_least_squares(line, against_requests(@troughs))
      and line.heights.size == @troughs.size
      and every trough in @troughs { trough.requests is not none }
  }
  claim if @driver == :traffic { @by_traffic is not none }

pub spec fn against_days(troughs: [Trough]) -> [Point] {
  troughs.map(trough => Point {
    x: F64(trough.reading.at - troughs[0].reading.at) / 86_400_000.0,
    y: trough.reading.megabytes,
    level: trough.level,
  })
}

pub spec fn against_requests(troughs: [Trough]) -> [Point] {
  troughs.map(trough => Point {
    x: (trough.requests else 0.0) - (troughs[0].requests else 0.0),
    y: trough.reading.megabytes,
    level: trough.level,
  })
}

// This is what a floor comes to, in megabytes and days. Claims go by it, and not by the methods
// below, so that a slip in one of those can't change what's claimed too.
pub data Trend { days: F64, height: F64, per_day: F64, margin: F64 }

pub spec fn trend_of(floor: Floor) -> Trend {
  end = floor.troughs.size - 1
  (first, last) = (floor.troughs[0], floor.troughs[end])
  days = F64(last.reading.at - first.reading.at) / 86_400_000.0
  if floor.driver == :traffic and floor.by_traffic is some(line) {
    requests = ((last.requests else 0.0) - (first.requests else 0.0)) / days
    (per_day, margin) = (line.slope * requests, line.margin * requests)
    return Trend { days, height: line.heights[end], per_day, margin }
  }

  Trend {
    days,
    height: floor.by_time.heights[end],
    per_day: floor.by_time.slope,
    margin: floor.by_time.margin,
  }
}

pub data Jump { before: Reading, after: Reading, megabytes: F64 }

pub fn fit_floor(troughs: [Trough]) -> Floor? {
  claim if result is some(floor) { identical(floor.troughs, troughs) }

  if troughs.size < fewest_troughs { return none }
  by_time = try fit_line(points_by_time(troughs))
  points = points_by_traffic(troughs)
  is_counted = points.size == troughs.size
  by_traffic = if is_counted { fit_line(points) } else { none }
  driver = if is_counted { compare(by_time, by_traffic) } else { Driver.unknown }
  Floor { troughs: troughs.list(), by_time, by_traffic, driver }
}

pub fn points_by_time(troughs: [Trough]) -> List<Point> {
  troughs.map(trough => point_at(trough.days_since(troughs[0]), trough))
}

pub fn points_by_traffic(troughs: [Trough]) -> List<Point> {
  troughs.filter_map(trough => trough.requests_since(troughs[0]).map(x => point_at(x, trough)))
}

fn point_at(x: F64, trough: Trough) -> Point {
  Point { x, y: trough.megabytes(), level: trough.level }
}

fn compare(by_time: Line, by_traffic: Line?) -> Driver {
  // Counts give no line when no request came at all, and then traffic can't be the cause.
  traffic = by_traffic else return :time
  if traffic.is_clearly_closer(by_time) { return :traffic }
  if by_time.is_clearly_closer(traffic) { :time } else { :either }
}

// This is the line that is drawn and judged. It's the one by time unless traffic fits better.
pub fn Floor.line(self) -> Line {
  if @driver == :traffic and @by_traffic is some(line) { line } else { @by_time }
}

pub fn Floor.points(self) -> List<Point> {
  if @driver == :traffic { points_by_traffic(@troughs) } else { points_by_time(@troughs) }
}

pub fn Floor.first(self) -> Trough { @troughs[0] }
pub fn Floor.last(self) -> Trough { @troughs[@troughs.size - 1] }
pub fn Floor.days(self) -> F64 { @last().days_since(@first()) }
pub fn Floor.final_height(self) -> F64 { @line().heights[@troughs.size - 1] }

pub fn Floor.requests_per_day(self) -> F64? { (try @last().requests_since(@first())) / @days() }

// These two are in megabytes a day. A floor that follows traffic is taken at its average traffic.
pub fn Floor.per_day(self) -> F64 {
  claim identical(result, trend_of(self).per_day)

  @in_a_day(@line().slope)
}

pub fn Floor.margin_per_day(self) -> F64 {
  claim identical(result, trend_of(self).margin)

  @in_a_day(@line().margin)
}

fn Floor.in_a_day(self, slope: F64) -> F64 {
  if @driver == :traffic and @requests_per_day() is some(requests) {
    slope * requests
  } else {
    slope
  }
}

// A jump's size leaves out what the floor would have grown in that time anyway.
pub fn Floor.jumps(self) -> List<Jump> {
  (line, points) = (@line(), @points())
  var jumps = List<Jump>()
  for i in 1..points.size {
    if points[i].level == points[i - 1].level { continue }
    growth = line.slope * (points[i].x - points[i - 1].x)
    megabytes = line.heights[i] - line.heights[i - 1] - growth
    jumps.push(Jump { before: @troughs[i - 1].reading, after: @troughs[i].reading, megabytes })
  }

  jumps
}

// Says how far each trough is above the line.
pub fn Floor.misses(self) -> List<F64> {
  heights = @line().heights
  List.filled_by(@troughs.size, i => @troughs[i].megabytes() - heights[i])
}
