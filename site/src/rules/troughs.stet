// A trough is the reading at the low point after a clearing.
import ./readings { Reading, day }

// A stray is far from its neighbors, and a partial trough was left by a clearing that did less than
// the deep ones around it.
pub type Kind = ordinary | stray | partial

// This is what a trough counts as on the page. Only steady troughs are fitted.
pub table Role | label: Str {
  steady       | "On the floor"
  warm_up      | "Warm-up"
  stray        | "Stray"
  partial      | "Partial clearing"
}

pub data Trough {
  reading: Reading,
  // This is the top of the tooth that fell to this trough.
  peak: F64,
  // This is the running total of requests, if the counts cover this time.
  requests: F64? = none,
  kind: Kind = :ordinary,
  is_in_warm_up: Bool = false,
  // This counts the one-time jumps that came before, in this run.
  level: Int = 0,
}

// A warm-up takes in any strays and partial clearings among its troughs.
pub fn Trough.role(self) -> Role {
  if @is_in_warm_up { return :warm_up }
  match @kind {
    :ordinary => :steady
    :stray => :stray
    :partial => :partial
  }
}

pub fn Trough.megabytes(self) -> F64 { @reading.megabytes }

pub fn Trough.days_since(self, earlier: Trough) -> F64 {
  F64(@reading.at - earlier.reading.at) / F64(day)
}

pub fn Trough.requests_since(self, earlier: Trough) -> F64? {
  (try @requests) - (try earlier.requests)
}

pub fn steady_ones(troughs: [Trough]) -> List<Trough> {
  troughs.filter(trough => trough.role() == :steady)
}

// Keeps the troughs from that time on, or all of them if there's no time.
pub fn since(troughs: [Trough], at: Int?) -> List<Trough> {
  troughs.filter(trough => trough.reading.at >= (at else 0))
}
