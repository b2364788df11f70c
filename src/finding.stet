// Works out what a band shows, for the tables and the sheets to lay out.
import ./average { Average }
import ./decay { Analysis, analyze }
import ./record { Band }

// A field is none where there's nothing to show.
pub data Finding {
  hz: Text,
  lost: Text? = none,
  time: Text? = none,
  method: Text? = none,
  note: Text? = none,          // Why there's no time, or else the mark of a curved decay.
  used: Text? = none,          // Only an average has this.
  spread: Text? = none,        // Only an average has this.
  analysis: Analysis? = none,  // What the time rests on, which only a table shows.
}

pub fn Finding.of_band(band: Band, interval_us: u32) -> Finding {
  analysis = analyze(band.levels, interval_us)
  found = Finding { hz: "{band.hz}", lost: "{band.lost_count()}", analysis }
  match analysis.verdict {
    :estimated(estimate) => Finding {
      ..found,
      time: seconds_text(estimate.seconds),
      method: estimate.method.label,
      note: analysis.curved_t20.map(t20 => "curved: T20 {seconds_text(t20)}"),
    }
    :rejected(reason) => Finding { ..found, note: reason.message }
  }
}

pub fn Finding.of_average(hz: u16, combined: Average, interval_us: u32) -> Finding {
  match combined {
    :mean(mean) => Finding {
      ..Finding.of_band(Band { hz, levels: mean.levels }, interval_us),
      used: "{mean.used}",
      spread: mean.spread.map(seconds_text),
    }
    :unusable(reason) => Finding {
      hz: "{hz}",
      used: "0",
      note: reason?.message else "no curve is usable",
    }
  }
}

pub fn seconds_text(seconds: F64) -> Text { seconds.to_fixed(3) }
