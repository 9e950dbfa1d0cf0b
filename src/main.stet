// crashwatch watch FEED --old VERSION --new VERSION [--since TEXT]
// crashwatch demo
//
// Shows how widespread the crashes of a new release are, until the user quits.
import cli
import io
import screen_io { ScreenIo }
import tasks
import terminal
import extra/term_ui as ui
import ./app { App }
import ./assessment { MinHours }
import ./demo
import ./feed { Follower }
import ./ledger { Ledger, Name }
import ./monitor { Board, Latest, Source }
import ./status { Release }
import ./view

const usual_min_hours = 10_000

// Shows whether a new version's crashes are widespread enough to stop distributing it.
data Options { command: Command }

type Command =
  | watch(feed: cli.File, Watch)  // follow the crash reports and usage totals in a file
  | demo                          // play the first day of a made-up release

data Watch {
  older: Name,  // the version to compare with
  newer: Name,  // the version that's being distributed
  min_hours: MinHours = usual_min_hours,  // the use that each version needs before they're compared
  since: Text?,  // the period that the window starts at, in place of the release
  skip: List<Name>,  // another generic frame to skip, where a final * matches any ending
} where older != newer, "--old and --new are the same version"

Options is cli.Cli { command as "COMMAND" }

Watch is cli.Cli {
  older as "--old VERSION",
  newer as "--new VERSION",
  min_hours as "--min-hours HOURS",
  since as "--since TEXT",
  skip as "--skip FRAME"
}

// How long the program has to finish after a signal such as SIGTERM.
const time_to_stop = 5s

// Takes over the terminal, runs the view until it ends, and then puts the terminal back.
fn run_on_screen(release: Release, take source: Source) -> ui.Ending {
  var app = App.new(release.first_window)
  changes = tasks.Notify.new()
  (ending, received) = terminal.full_screen(time_to_stop, screen => {
    with ScreenIo = screen.io(), Board = Latest.new(changes, release.first_window) {
      tasks.cancel_when_with(
        edit source,
        () => ui.run(edit app, ui.Options { redraw_on: changes }, (edit draft, edit provider) => {
          with ui.View = edit provider {
            view.show(edit draft, release, Board.status(), Clock.now())
          }

          Board.choose(draft.window)
        }),
        lent => {
          _ = tasks.all(
            () => monitor.follow(edit lent, release.min_hours),
            () => monitor.count_windows(changes),
          )
        },
      )
    }
  })

  // If a signal stopped the program, it exits by that signal once main has returned.
  if received is some(signal) { Signals.exit_with_signal(signal) }
  ending
}

fn open(command: Command) -> (Release, Source) {
  match command {
    :watch(feed, Watch { older, newer, min_hours, since, skip }) => (
      Release {
        source: feed.text(),
        older,
        newer,
        min_hours,
        first_window: if since is some(start) { :since(start) } else { :usual },
      },
      :file(Follower.open(feed.path(), Ledger.new(older, newer, skip))),
    )
    :demo => (
      Release {
        source: "demo, with made-up reports",
        older: demo.older,
        newer: demo.newer,
        min_hours: usual_min_hours,
      },
      :demo(demo.Rollout.new()),
    )
  }
}

fn main() -> u8 {
  options = cli.read<Options>("crashwatch") catch e { return cli.report(e) }
  (release, source) = open(options.command) catch e {
    return io.report(1, "crashwatch: can't read {e}")
  }

  ending = run_on_screen(release, source) catch e {
    return io.report(1, "crashwatch: can't use the terminal: {e}")
  }

  match ending {
    :quit => 0
    :interrupted => 130  // as a shell reports Ctrl-C
  }
}
