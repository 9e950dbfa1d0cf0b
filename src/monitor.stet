// Keeps the status up to date, in a task beside the screen's.
import cores
import tasks
import ./demo { Rollout }
import ./feed { Follower, Lines }
import ./report { MinHours, assess }
import ./status { Status }

const poll_interval = 500ms

pub shared port Board = Latest { status, post }

pub type Latest { current: Status = Status {}, changes: tasks.Notify }

pub fn Latest.new(changes: tasks.Notify) -> Latest { Latest { changes } }

fn Latest.status(self) -> Status { @current }

fn Latest.post(edit self, take status: Status) {
  @current = status
  @changes.wake_all()
}

pub type Source = file(Follower) | demo(Rollout)

// Runs until it's canceled.
pub fn follow(edit source: Source, min_hours: MinHours) {
  var assessed_bytes: Size? = none
  loop {
    match edit source {
      :file(follower) => {
        follower.catch_up()
        publish(follower.lines, min_hours, edit assessed_bytes)
      }
      :demo(rollout) => {
        rollout.advance()
        publish(rollout.lines, min_hours, edit assessed_bytes)
      }
    }

    if tasks.sleep(poll_interval) is not :woke { return }
  }
}

fn publish(lines: Lines, min_hours: MinHours, edit assessed_bytes: Size?) {
  var status = Board.status()
  status.trouble = lines.trouble
  status.other_versions = lines.ledger.other_versions.keys()

  // After a failed read the ledger may be missing reports, so the last whole report stays up.
  if assessed_bytes != lines.bytes_read and lines.trouble.read_error is none {
    if lines.bytes_read > 0 { status.last_data = Clock.now() }

    // On another thread, so that keys still work while a large feed is assessed.
    status.report = cores.compute(() => Frozen.of(assess(lines.ledger, min_hours))) else return
    assessed_bytes = lines.bytes_read
  }

  Board.post(status)
}
