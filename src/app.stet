// What the user has chosen to look at. It knows nothing about the screen.
import ./report { Report, Row }
import ./stacks { Stack }

pub type Tab = everything | new_or_worse | startup

pub type App {
  pub readonly tab: Tab = :everything,
  // The selection is a stack and not a position, so that it stays on its fault as the ranking
  // changes. Until the user moves it, it's on whichever fault is first.
  selected: Stack? = none,
}

pub fn App.new() -> App { App {} }

pub fn App.switch_to(edit self, tab: Tab) {
  if tab != @tab { self = App { tab } }
}

fn Tab.includes(self, row: Row) -> Bool {
  match self {
    :everything => true
    :new_or_worse => row.is_new_or_worse()
    :startup => row.impact.stuck > 0
  }
}

// The positions in the report of the rows that this tab lists.
pub fn Tab.listed(self, report: Report) -> List<Size> {
  var listed = List<Size>()
  for at, row in report.rows {
    if @includes(row) { listed.push(at) }
  }

  if self is :startup { listed.sort_by(at => -report.rows[at].impact.stuck) }
  listed
}

// Where the selected fault is in `listed`.
pub fn App.selection(self, report: Report, listed: [Size]) -> Size {
  stack = @selected else return 0
  listed.find_where(at => report.rows[at].stacks.has(stack)) else 0
}

pub fn App.select(edit self, report: Report, position: Size) {
  @selected = report.rows[position].stacks[0]
}
