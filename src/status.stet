// The record of recent runs, as a table for people.
import io
import printf
import time
import ./layout
import ./locks { Locks }
import ./machine
import ./place { Place }
import ./record { Run }

pub fn report(place: Place) -> Text {
  if not place.exists() or not io.exists(layout.lock_file(place.folder, :build)) {
    return "no builds yet\n"
  }

  locks = Locks.open(place.folder)
  is_watched = locks.is_build_taken()
  record = locks.load() else return "the record is damaged, and the next build will replace it\n"
  var text = ""
  for run in record.runs {
    began = time.format(run.began_at)
    command = printf.replace_control_chars(run.label)
    changed = if run.changed_count is some(count) { " ({count} changed)" } else { "" }
    text.add("build {run.number}  {began}  {outcome(run, is_watched)}: {command}{changed}\n")
  }

  if locks.is_any_next_taken() { text.add("a follow-up is waiting\n") }
  if text.is_empty() { "no builds yet\n" } else { text }
}

fn outcome(run: Run, is_watched: Bool) -> Text {
  match run.state {
    :ended(ending) => "{ending}"
    :running(process) if is_watched or machine.is_still_going(run) =>
      "is running as process {process.pid}"
    :running(_) | :lost => "lost its result"
  }
}
