part of stacks

proof fn later_frames_come_after(frames: [Text], at: Int, skipped: [Text]) {
  require 0 <= at <= frames.size
  claim usable_names(frames[..at], skipped).is_prefix_of(usable_names(frames, skipped))
}

proof fn the_library_is_split_off(frame: Str, library: Str, function: Str) {
  require has_library(frame.trim_start(), library, function)
  claim symbol_in(frame) == named(function_name(function), library: library)

  prove cut_at_mark(frame.trim_start()) == (library, function)
}

proof fn an_unusable_frame_is_left_out(frames: [Text], at: Int, skipped: [Text]) {
  require 0 <= at < frames.size, not is_usable(frames[at], skipped)
  claim usable_names(frames, skipped) == usable_names(frames.without(at), skipped)
  decreases frames.size

  if at < frames.size - 1 {
    an_unusable_frame_is_left_out(frames[..frames.size - 1], at, skipped)
  }
}

proof fn frames_that_read_alike(a: [Text], b: [Text], skipped: [Text]) {
  require a.size == b.size
  require every at in 0..a.size {
    name_in(a[at]) == name_in(b[at]) and is_usable(a[at], skipped) == is_usable(b[at], skipped)
  }

  claim usable_names(a, skipped) == usable_names(b, skipped)
  decreases a.size

  if a.size > 0 {
    frames_that_read_alike(a[..a.size - 1], b[..b.size - 1], skipped)
  }
}
