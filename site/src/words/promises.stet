// The cautions that a finding has to come with, stated all the way to the words that are shown.
import ./cautions { Caution, cautions, is_unsure }
import ../rules/blind_spots { have_rising_lows, stop_long_before }
import ../rules/findings { Finding, Stretch, examine_run }
import ../rules/forecasts { Outlook }
import ../rules/runs { Run }

spec fn has_words_of(said: [Text], caution: Caution, finding: Finding) -> Bool {
  caution.words(finding) is some(sentence) and said.has(sentence)
}

pub proof fn a_young_leak_gets_its_caution_first(finding: Finding) {
  claim if finding.verdict == :rising
      and finding.young_age is not none
      and cautions(finding) returns said
      and is_unsure(finding) returns has_sign {
    has_sign and said.size > 0 and has_words_of(said[..1], :young_leak, finding)
  }
}

// `examine_run` claims that a finding has all the run's troughs between the cursors.
pub proof fn troughs_that_stop_early_get_a_caution(run: Run, stretch: Stretch, outlook: Outlook) {
  claim if examine_run(run, stretch, outlook) returns finding
      and finding.floor is not none
      and run.readings.last_where(reading => stretch.from <= reading.at <= stretch.to) is some(last)
      and stop_long_before(finding.troughs, last.at)
      and cautions(finding) returns said
      and is_unsure(finding) returns has_sign {
    has_sign and has_words_of(said, :troughs_stop, finding)
  }
}

pub proof fn a_rising_daily_low_is_a_leak_or_gets_a_caution(
  run: Run,
  stretch: Stretch,
  outlook: Outlook,
) {
  claim if examine_run(run, stretch, outlook) returns finding
      and have_rising_lows(finding.troughs)
      and cautions(finding) returns said
      and is_unsure(finding) returns has_sign {
    finding.verdict == :rising or (has_sign and has_words_of(said, :rising_daily_low, finding))
  }
}
