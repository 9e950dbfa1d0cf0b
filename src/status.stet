// What the task that reads the feed hands to the screen.
import ./feed { Trouble }
import ./report { MinHours, Report }

// What the user asked to watch.
pub data Release { source: Text, older: Text, newer: Text, min_hours: MinHours }

pub data Status {
  // This is none until the whole feed has been read, since a fault would look new if the older
  // version's reports were still to come.
  report: Frozen<Report>? = none,
  trouble: Trouble = Trouble {},
  other_versions: List<Text> = [],
  last_data: Moment? = none,
}
