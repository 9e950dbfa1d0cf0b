// A made-up first day of a browser's update. It writes the lines that a real feed would have.
import json
import random
import ./feed { Lines, Splitter }
import ./ledger { Crash, Entry, Ledger, Usage }

pub const older = "128.0"
pub const newer = "129.0"

// Each step is ten minutes.
const last_step = 144
const installs = 200_000

// The new version's use grows with each step, and is taken from the old one's.
const hours_each_step = 6_000
const hours_gained_each_step = 35

// A stack, and its crashes for 10,000 hours in each version.
table Bug          | old_rate: F64 | new_rate: F64 | frames: Str {
  new_in_video     | 0.0           | 6.0           | "memcpy media::Av1Decoder::CopyPlane media::Av1Decoder::Decode media::Pipeline::Pump"
  much_worse       | 0.8           | 4.0           | "net::Http3Stream::OnReset net::QuicSession::Dispatch net::Socket::Poll"
  before_rename    | 8.0           | 0.0           | "gfx::Tiles::FlushAll gfx::Compositor::Paint gfx::Vsync::Tick"
  after_rename     | 0.0           | 8.0           | "render::TileCache::Submit render::Compositor::Paint gfx::Vsync::Tick"
  steady_in_gc     | 5.0           | 5.0           | "js::gc::MarkChildren js::gc::MarkSlice js::gc::Collect"
  steady_in_layout | 2.0           | 2.0           | "layout::Table::Reflow layout::Block::Reflow layout::Page::Flush"
  improved         | 3.0           | 1.0           | "malloc dom::Document::Clone dom::History::Push dom::Window::Navigate"
  rare_and_new     | 0.0           | 0.3           | "print::Preview::Scale print::Job::Start ui::Menu::Activate"
  unreadable       | 0.7           | 0.7           | "0x7ffe3a10 ??"
}

const startup_frames = "abort profile::Store::Migrate profile::Store::Open app::Launch main"
const add_on_frames = "addons::Bridge::Call addons::Host::Deliver ipc::Channel::Read"

pub type Rollout {
  pub readonly lines: Lines,
  splitter: Splitter = Splitter.new(),
  rng: random.Rng,
  step: Size = 0,
  reports: Size = 0,
}

pub fn Rollout.new() -> Rollout {
  Rollout { lines: Lines.new(Ledger.new(older, newer)), rng: random.new(129) }
}

pub fn Rollout.advance(edit self) {
  if @step == last_step { return }
  @step += 1
  new_hours = hours_gained_each_step * @step
  @run(older, hours_each_step - new_hours)
  @run(newer, new_hours)

  // These few installations send more reports than any widespread fault does.
  for _ in 0..4 { @crash(newer, @rng.below(3), startup_frames, uptime: 2) }
  for _ in 0..2 { @crash(newer, 3 + @rng.below(2), add_on_frames, uptime: 900) }
}

// The time at which this step began.
fn Rollout.period(self) -> Text {
  minutes = (@step - 1) * 10
  "{(minutes / 60).zero_pad(2)}:{(minutes % 60).zero_pad(2)}"
}

fn Rollout.run(edit self, version: Str, hours: Size) {
  @write(:usage(Usage { version, period: @period(), hours }))
  for bug in Bug.all {
    rate = if version == older { bug.old_rate } else { bug.new_rate }
    for _ in 0..hours / 10 {
      if not @rng.chance(rate / 1000.0) { continue }
      top = ["", "abort", "raise abort"][@rng.below(3)]
      bottom = ["app::EventLoop::Run", "base::Worker::Run"][@rng.below(2)]
      frames = if bug is :unreadable {
        Text(bug.frames)
      } else {
        "{top} {bug.frames} {bottom} main"
      }

      @crash(version, @rng.below(installs), frames, uptime: @rng.between(100, 20_000))
    }
  }
}

fn Rollout.crash(edit self, version: Str, install: Int, frames: Str, uptime: Size) {
  @reports += 1
  stack = frames.words().map(name => Text(name))
  @write(:crash(Crash {
    id: "{@reports}",
    version,
    install: "{install}",
    uptime,
    stack,
    period: @period(),
  }))
}

fn Rollout.write(edit self, entry: Entry) { @splitter.push(json.encode(entry) + "\n", edit @lines) }
