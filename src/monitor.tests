import io
import json
import system { FakeDisk }
import ./ledger { Crash, Entry, Ledger }

with Fs, Disk, FileInfo = FakeDisk.new()

// The feed takes several reads.
test "a report is never of part of the feed, whichever read fails" {
  var feed = ""
  for number in 0..40 {
    crash = Crash {
      id: "{number}",
      version: "2",
      install: "a".repeat(500),
      uptime: 9,
      stack: ["f"],
    }

    feed.add(json.encode(Entry.crash(crash)) + "\n")
  }

  io.save("feed", feed)
  var follower = Follower.open("feed", Ledger.new("1", "2")), assessed_bytes: Size? = none
  var latest: Frozen<Survey>? = none
  with Board = Latest.new(tasks.Notify.new(), :usual) {
    simulate(
      () => for _ in 0..2 {
        follower.catch_up()
        publish(follower.lines, 1, edit assessed_bytes)
        if Board.take_request() is some((survey, _)) { latest = survey }
        if latest is some(survey) {
          expect survey.whole.impact.crashes == 40
        } else {
          expect Board.status().trouble.read_error is not none
        }
      }
    )

    follower.catch_up()
    publish(follower.lines, 1, edit assessed_bytes)
    if Board.take_request() is some((survey, _)) { latest = survey }
    expect latest?.whole.impact.crashes == 40 and Board.status().trouble.read_error is none
  }
}
