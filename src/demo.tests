import ./assessment { Assessment, Verdict, assess }

fn after(steps: Int) -> Assessment {
  var rollout = Rollout.new()
  for _ in 0..steps { rollout.advance() }
  assess(rollout.lines.ledger, 10_000)
}

test "the demo waits, then sees no cause to hold, and then holds" {
  expect [10, 25, 60].map(steps => after(steps).advice()) == [:wait, :carry_on, :hold]
}

test "the faults that the demo planted are told apart" {
  assessment = after(last_step)
  verdicts = Map.of(assessment.rows, row => (Text(row.site()), row.comparison?.verdict))
  expect verdicts.size == 10
  expect verdicts["media::Av1Decoder::CopyPlane"] == Verdict.new
  expect verdicts["net::Http3Stream::OnReset"] == Verdict.worse
  expect verdicts["render::TileCache::Submit"] == Verdict.known
  expect assessment.rows.count(row => row.holds_release()) == 2
  expect assessment.rows.count(row => row.is_repeating()) == 2 and assessment.impact.stuck == 3
}
