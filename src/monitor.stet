// Keeps the status up to date, in two tasks beside the screen's. One surveys the feed, and the
// other counts the chosen window, so that a window can move while a long survey is under way.
import cores
import tasks
import ./assessment { MinHours }
import ./calendar { Choice }
import ./demo { Rollout }
import ./feed { Follower, Lines, Trouble }
import ./status { Figures, Status }
import ./survey { Survey }

const poll_interval = 500ms

pub shared port Board = Latest {
  status,
  post_trouble,
  post_survey,
  choose,
  take_request,
  post_figures,
}

pub type Latest {
  current: Status = Status {},
  survey: Frozen<Survey>? = none,
  choice: Choice,
  needs_counting: Bool = false,
  changes: tasks.Notify,
}

pub fn Latest.new(changes: tasks.Notify, choice: Choice) -> Latest { Latest { choice, changes } }

fn Latest.status(self) -> Status { @current }

fn Latest.post_trouble(edit self, take trouble: Trouble, take other_versions: List<Text>) {
  @current.trouble = trouble
  @current.other_versions = other_versions
  @changes.wake_all()
}

fn Latest.post_survey(edit self, take survey: Frozen<Survey>, last_data: Moment?) {
  @survey = survey
  @current.last_data = last_data
  @needs_counting = true
  @changes.wake_all()
}

fn Latest.choose(edit self, choice: Choice) {
  if choice == @choice { return }
  @choice = choice
  @needs_counting = true
  @changes.wake_all()
}

// Only the latest survey and choice are counted, however many came since the last call.
fn Latest.take_request(edit self) -> (Frozen<Survey>, Choice)? {
  if not replace(edit @needs_counting, false) { return none }
  (try @survey, @choice)
}

fn Latest.post_figures(edit self, take figures: Figures) {
  @current.figures = figures
  @changes.wake_all()
}

pub type Source = file(Follower) | demo(Rollout)

// Runs until it's canceled.
pub fn follow(edit source: Source, min_hours: MinHours) {
  var assessed_bytes: Size? = none
  loop {
    match edit source {
      :file(follower) => {
        follower.catch_up()
        publish(follower.lines, min_hours, edit assessed_bytes)
      }
      :demo(rollout) => {
        rollout.advance()
        publish(rollout.lines, min_hours, edit assessed_bytes)
      }
    }

    if tasks.sleep(poll_interval) is not :woke { return }
  }
}

fn publish(lines: Lines, min_hours: MinHours, edit assessed_bytes: Size?) {
  // After a failed read the ledger may be missing reports, so the last whole survey stays up.
  if assessed_bytes != lines.bytes_read and lines.trouble.read_error is none {
    last_data: Moment? = if lines.bytes_read > 0 { Clock.now() } else { none }

    // On another thread, so that keys still work while a large feed is assessed.
    survey = cores.compute(() => Frozen.of(Survey.new(lines.ledger, min_hours))) else return
    Board.post_survey(survey, last_data)
    assessed_bytes = lines.bytes_read
  }

  Board.post_trouble(lines.trouble, lines.ledger.other_versions.keys())
}

// Runs until it's canceled.
pub fn count_windows(changes: tasks.Notify) {
  while changes.wait_for_item(() => Board.take_request()) is :ok((survey, choice)) {
    assessment = cores.compute(() => survey.assessment(choice)) else return
    Board.post_figures(Figures { survey, assessment })
  }
}
