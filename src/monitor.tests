import io
import json
import system { FakeDisk }
import ./ledger { Crash, Entry, Ledger }
import ./samples

with Fs, Disk, FileInfo = FakeDisk.new()

// The feed takes several reads.
test "an assessment is never of part of the feed, whichever read fails" {
  var feed = ""
  for number in 0..40 {
    crash = Crash {
      id: "{number}",
      version: "2",
      install: "a".repeat(500),
      uptime: 9,
      stack: ["f"],
    }

    feed.add(json.encode(Entry.crash(crash)) + "\n")
  }

  io.save("feed", feed)
  var follower = Follower.open("feed", Ledger.new("1", "2")), assessed_bytes: Size? = none
  var latest: Frozen<Survey>? = none
  with Board = Latest.new(tasks.Notify.new(), :usual) {
    simulate(
      () => for _ in 0..2 {
        follower.catch_up()
        publish(follower.lines, 1, edit assessed_bytes)
        if Board.take_request() is some((survey, _)) { latest = survey }
        if latest is some(survey) {
          expect survey.whole.impact.crashes == 40
        } else {
          expect Board.status().trouble.read_error is not none
        }
      }
    )

    follower.catch_up()
    publish(follower.lines, 1, edit assessed_bytes)
    if Board.take_request() is some((survey, _)) { latest = survey }
    expect latest?.whole.impact.crashes == 40 and Board.status().trouble.read_error is none
  }
}

test "the figures end up with the last survey and the last choice, however those are timed" {
  changes = tasks.Notify.new()
  with Board = Latest.new(changes, :usual) {
    simulate(
      () => tasks.cancel_when(
        () => {
          _ = tasks.all(
            () => for hours in 1..=3 {
              var sample = samples.new()
              sample.set_hours_in("d3", "2", hours)
              Board.post_survey(Frozen.of(Survey.new(sample.ledger, 1)), none)
              _ = tasks.yield_now()
            },
            () => for day in 1..=3 {
              Board.choose(:since("d{day}"))
              _ = tasks.yield_now()
            },
          )
          _ = tasks.sleep(1m)
        },
        () => count_windows(changes),
      )
    )

    assessment = Board.status().figures?.assessment else panic("no window was counted")
    expect assessment.window?.start == "d3" and assessment.hours.newer == 3
  }
}
