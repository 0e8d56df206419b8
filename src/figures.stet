// What the long queries have cost in one run: lag, cancellations and space.
import ./clock { Millis }
import ./primary { VacuumReport }
import ./space { Space }

// How many of the log's records the standby hasn't replayed, and the age of the oldest.
pub data Lag { records: Size = 0, age: Millis = 0 }

pub type Figures {
  peak_lag: Millis = 0,
  cancellations: Size = 0,
  extra_space: Space = Space {},  // What the latest vacuum kept only because the standby asked.
  peak_extra_space: Space = Space {},
}

pub fn Figures.new() -> Figures { Figures {} }

pub fn Figures.note_lag(edit self, lag: Lag) { @peak_lag = max(@peak_lag, lag.age) }

pub fn Figures.note_cancellations(edit self, count: Size) { @cancellations += count }

pub fn Figures.note_extra_space(edit self, space: Space) {
  @extra_space = space
  if space.bytes > @peak_extra_space.bytes { @peak_extra_space = space }
}

pub fn Figures.status(self, lag: Lag) -> Text {
  behind = "{clock.text(lag.age)} ({lag.records.with_noun("record", "records")})"
  "lag {behind}, {@cancellations_text()}, extra space {space_text(@extra_space)}"
}

pub fn Figures.summary(self) -> Text {
  space = space_text(@peak_extra_space)
  "peak lag {clock.text(@peak_lag)}, {@cancellations_text()}, peak extra space {space}"
}

fn Figures.cancellations_text(self) -> Text {
  @cancellations.with_noun("cancellation", "cancellations")
}

pub fn vacuum_text(report: VacuumReport) -> Text {
  var text = "vacuum removed {space_text(report.removed)}"
  if report.kept_for_primary.versions > 0 {
    text.add(", kept {space_text(report.kept_for_primary)} for its own sessions")
  }

  if report.kept_for_standby.versions > 0 {
    text.add(", kept {space_text(report.kept_for_standby)} for the standby")
  }

  text
}

fn space_text(space: Space) -> Text {
  "{space.versions.with_noun("version", "versions")} ({space.bytes.with_noun("byte", "bytes")})"
}
