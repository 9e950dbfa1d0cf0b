import io
import json
import system { FakeDisk }
import ./ledger { Crash, Entry, Ledger }

with Fs, Disk, FileInfo = FakeDisk.new()

// The feed takes several reads.
test "a report is never of part of the feed, whichever read fails" {
  var feed = ""
  for number in 0..40 {
    crash = Crash {
      id: "{number}",
      version: "2",
      install: "a".repeat(500),
      uptime: 9,
      stack: ["f"],
    }

    feed.add(json.encode(Entry.crash(crash)) + "\n")
  }

  io.save("feed", feed)
  var follower = Follower.open("feed", Ledger.new("1", "2")), assessed_bytes: Size? = none
  with Board = Latest.new(tasks.Notify.new()) {
    simulate(
      () => for _ in 0..2 {
        follower.catch_up()
        publish(follower.lines, 1, edit assessed_bytes)
        status = Board.status()
        if status.report is some(report) {
          expect report.impact.crashes == 40
        } else {
          expect status.trouble.read_error is not none
        }
      }
    )

    follower.catch_up()
    publish(follower.lines, 1, edit assessed_bytes)
    expect Board.status().report?.impact.crashes == 40 and Board.status().trouble.read_error is none
  }
}
