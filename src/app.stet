// What the user has chosen to look at. It knows nothing about the screen.
import ./assessment { Assessment, Row }
import ./calendar { Calendar, Choice, Move }
import ./row_span { RowSpan }
import ./stacks { Stack }

pub type Tab = everything | new_or_worse | startup

pub type App {
  pub readonly window: Choice,  // The figures on the screen may not have caught up with it yet.
  pub readonly tab: Tab = :everything,
  // The selection is a stack and not a position, so that it stays on its fault as the ranking
  // changes. Until the user moves it, it's on whichever fault is first.
  selected: Stack? = none,
  shows_details: Bool = false,
  pub readonly shows_trend: Bool = false,  // It covers the details, if those are open too.
  pub readonly span: RowSpan = :single,
  pub shows_help: Bool = false,
}

pub fn App.new(window: Choice) -> App { App { window } }

pub fn App.switch_to(edit self, tab: Tab) {
  if tab != @tab { self = App { window: @window, tab, span: @span } }
}

fn Tab.includes(self, row: Row) -> Bool {
  match self {
    :everything => true
    :new_or_worse => row.is_new_or_worse()
    :startup => row.impact.stuck > 0
  }
}

// The positions in the assessment of the rows that this tab lists.
pub fn Tab.listed(self, assessment: Assessment) -> List<Size> {
  var listed = List<Size>()
  for at, row in assessment.rows {
    if @includes(row) { listed.push(at) }
  }

  if self is :startup { listed.sort_by(at => -assessment.rows[at].impact.stuck) }
  listed
}

// Where the selected fault is in `listed`.
pub fn App.selection(self, assessment: Assessment, listed: [Size]) -> Size {
  stack = @selected else return 0
  listed.find_where(at => assessment.rows[at].stacks.has(stack)) else 0
}

pub fn App.select(edit self, assessment: Assessment, position: Size) {
  @selected = assessment.rows[position].stacks[0]
}

pub fn App.open(edit self, assessment: Assessment, position: Size) {
  @select(assessment, position)
  @shows_details = true
}

pub fn App.open_trend(edit self, assessment: Assessment, position: Size) {
  @select(assessment, position)
  @shows_trend = true
}

pub fn App.next_span(edit self) { @span = @span.next() }

pub fn App.go_back(edit self) {
  if @shows_trend { @shows_trend = false } else { @close() }
}

pub fn App.close(edit self) { (@shows_details, @shows_trend) = (false, false) }

fn App.is_open(self) -> Bool { @shows_details or @shows_trend }

// The position in the assessment of the fault whose details or trend are open. It stays open even
// if a later assessment takes it off this tab.
pub fn App.opened(self, assessment: Assessment) -> Size? {
  if not @is_open() { return none }
  stack = try @selected
  assessment.rows.find_where(row => row.stacks.has(stack))
}

// `assessment` is the one on the screen. Its selected fault stays selected, even if it was only
// first.
pub fn App.move_window(edit self, move: Move, calendar: Calendar, assessment: Assessment) {
  moved = calendar.moved(@window, move)
  if moved == @window { return }
  @window = moved
  listed = @tab.listed(assessment)
  if not @is_open() and not listed.is_empty() {
    @select(assessment, listed[@selection(assessment, listed)])
  }
}
