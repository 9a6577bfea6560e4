// The first two rules of SPEC.md, stated from the pasted text. Reading one cell is only tested.
import ./columns { find_columns }
import ./notes { split_restarts }
import ./paste { Paste, parse }
import ./rows { has_digit, split_table }
import ./tracing { has_a_bad_time, is_read_from }
import ./zones { clocks_in, parse_restart }
import ../rules/findings { Stretch, examine }
import ../rules/forecasts { Outlook }
import ../rules/runs { find_runs }

pub proof fn no_trend_crosses_a_pasted_restart(
  paste: Paste,
  smallest_clearing: F64?,
  stretch: Stretch,
  outlook: Outlook,
) {
  claim if split_restarts(paste.restarts) returns pasted
      and clocks_in(paste.restart_zone) returns clocks
      and parse(paste) returns parsed
      and find_runs(parsed.recording, smallest_clearing) returns runs
      and examine(runs, stretch, outlook) returns findings {
    every finding in findings {
      every row in pasted.rows {
        every cell in row.cells {
          if parse_restart(cell, clocks) is some(restart) and finding.floor is some(floor) {
            every a in floor.troughs {
              every b in floor.troughs { not (a.reading.at < restart <= b.reading.at) }
            }
          }
        }
      }
    }
  }
}

pub proof fn a_bad_restart_has_to_be_mended(paste: Paste) {
  claim if split_restarts(paste.restarts) returns pasted
      and clocks_in(paste.restart_zone) returns clocks
      and parse(paste) returns parsed {
    every i, row in pasted.rows {
      if has_a_bad_time(row.cells, clocks) and parsed.can_be_inspected() {
        i == 0 and not row.cells.any(text => has_digit(text))
      }
    }
  }
}

pub proof fn every_trough_is_as_it_was_pasted(paste: Paste, smallest_clearing: F64?) {
  claim if split_table(paste.readings) returns rows
      and find_columns(rows) returns columns
      and parse(paste) returns parsed
      and find_runs(parsed.recording, smallest_clearing) returns runs {
    every run in runs {
      every trough in run.troughs {
        any row in rows {
          is_read_from(trough.reading, row, columns.memory, parsed.unit)
        }
      }
    }
  }
}

pub proof fn the_zone_moves_no_reading_or_count(paste: Paste, restart_zone: Text) {
  claim if parse(paste) returns one and parse(Paste { ..paste, restart_zone }) returns other {
    identical(one.recording.readings, other.recording.readings)
      and identical(one.recording.totals, other.recording.totals)
  }
}
