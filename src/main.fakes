// Runs the real main on a fake terminal and disk, where time is simulated.
import sockets { FakeSignals }
import system { FakeDisk, FakeEnv, FakeLog, FakeStdin, FakeStdout }
import unix { FakeTerminal }
import extra/tui
import ./view { words_on }

with Env = FakeEnv { vars: Map(), arguments: ["watch", "feed", "--old", "1", "--new", "2"] },
  Fs, Disk, FileInfo = FakeDisk.new(),
  Log = FakeLog.new(),
  Signals = FakeSignals.new(),
  Stdin = FakeStdin { input: [], stays_open: true },
  Stdout, Console = FakeStdout.new(),
  Terminal = FakeTerminal.new()

pub fn append(lines: Str) { io.open_to_write("feed").add(lines) }

// What the terminal shows two seconds from now.
fn next_frame() -> tui.Frame {
  _ = tasks.sleep(2s)
  var pane = tui.Pane.new(80, 24, 0)
  _ = pane.push(Stdout.out)
  pane.frame(0)
}

pub fn screen() -> Text { next_frame().text() }

pub fn screen_words(keys: Str = "") -> Text {
  if not keys.is_empty() { Stdin.after(1s, keys) }
  words_on(next_frame())
}

// Runs the program beside these steps, and then quits it.
pub fn watch<E: Copy + Owned>(feed: Str, steps: concurrent fn() fails E) {
  run_as_written()  // If the q were lost, the program would rightly keep running.
  append(feed)
  (exit_code, _) = tasks.all(
    () => main(),
    () => {
      steps()
      Stdin.after(1s, "q")
    },
  )
  expect exit_code == 0 and Terminal.mode is :normal
}
