# crashwatch

A release monitor for the terminal. It groups crash reports by their call stacks, and separates a widespread new fault from a few installations that crash repeatedly.

```
 Version                     Hours of use Installs hit Per 10,000 h      Crashes
 old 128.0                        366,600          732         20.0          733
 new 129.0                        113,400          347         30.6          822
 ───────────────────────────────────────────────────────────────────────────────
  HOLD  1 widespread new fault, 1 old fault much worse
  STUCK  3 installations crashed repeatedly at startup.
 ───────────────────────────────────────────────────────────────────────────────
  All (10)   New or worse (5)   Stuck at startup (1)
 Fault Crashes in                   Installs Rate Was Crashes Stuck Pattern
 known render::TileCache::Submit         103  9.1 7.8     103       widespread
 NEW   media::Av1Decoder::CopyPlane       76  6.7   -      76       widespread
 WORSE net::Http3Stream::OnReset          45  4.0 0.8      45       widespread
 NEW   profile::Store::Migrate             3  0.3   -     320     3 repeating
```

## Running it

    stet build -o tmp/crashwatch
    tmp/crashwatch demo
    tmp/crashwatch watch feed.jsonl --old 128.0 --new 129.0

`demo` plays the first day of a made-up release in about a minute. `watch` follows a file as it grows or is rotated. Add `--min-hours 500` to change the use that each version needs, and `--skip 'log::*'` to name more generic frames.

Up and Down choose a fault, Enter shows its stacks beside the old version's, and Esc goes back. Tab, Left and Right choose a list. `?` explains the words, and `q` quits.

The feed is one file, with a JSON object on each line, in any order:

```json
{"type":"usage","version":"128.0","period":"09:00","hours":48000}
{"type":"usage","version":"129.0","period":"09:00","hours":12000}
{"type":"crash","id":"r1","version":"129.0","install":"a91f","uptime":4,"stack":["abort","Store::Migrate","Store::Open","main"]}
```

`hours` is the whole hours of use in that period, over all installations. `install` is any anonymous token that stays the same for an installation, `uptime` is the whole seconds from launch to crash, and `stack` starts with the innermost function. A report whose `id` was seen before is ignored, and a later total for a period replaces the earlier one.

**Give both versions a like stretch of time.** The program compares whatever the feed holds, and an installation counts once while its hours keep adding up. So weeks of the old version beside hours of the new can make an unchanged fault look WORSE.

## Forms of frame
| Form | Written | Read as |
|-|-|-|
| With an offset | `Paint+0x1c`, `Paint + 0x1c`, `Paint@0x1c` | `Paint` |
| With parameters | `Paint(int)`, `Paint(int) const` | `Paint` |
| With its library | `xul.dll!Paint` | `Paint` |
| With a build's ending | `wr::draw::h0123456789abcdef` | `wr::draw` |
| A library with no function | `nv.dll`, `nv.dll+0x51`, `nv.dll@0x51` | the library `nv.dll` |

The forms may come together, as in `libstdc++.so.6!Sort(int)+0x1c`.
- The library is what stands before the first `!`, if that's one or more ASCII letters, digits, `.`, `_`, `-` or `+`, and isn't the word `operator`. So `operator!=` and `Vec::operator!` are functions.
- A build's ending is `::h` and exactly 16 lower-case hexadecimal digits.
- A name stands for a library if it ends in `.dll`, `.exe`, `.dylib` or `.so` in either case, or in `.so` and numbers, as `libc.so.6` does. Two different libraries are no more alike than two unrelated functions.
- A generic frame is skipped whichever library it's in. A `--skip` pattern is matched against the name as it's read, with its library and without. So `Die` and `'ucrtbase.dll!*'` both skip `ucrtbase.dll!Die(int)+0x1c`.

## How it decides
- **A stack** is its six innermost functions that aren't generic, as `abort`, `memcpy` and bare addresses are. **A fault** is a group of similar stacks that crash in the same function.
- **Similar** means that 70% of two stacks line up, with the inner frames counting most. A name that only the old version's stacks have can line up with one that only the new version's have, for part of the credit. That's how a renamed function is recognized.
- **The rate** is installations affected for each 10,000 hours. Until both versions have 10,000 hours, the screen says WAIT and shows no rates or verdicts.
- **NEW** means that the old version has no similar stack. **WORSE** means an old fault on 20 installations or more, at twice its old rate or more, and by more than chance would explain.
- **Widespread** means 20 installations or more, and a rate of at least 1. The advice is **HOLD** if a widespread fault is NEW or WORSE, or if all crashes together are widespread and WORSE.
- **Stuck** counts installations that crashed more than once within 60 seconds of a launch. It's called out by itself, and doesn't change the advice.

These thresholds weren't tuned on real crashes.

Renames are inferred from the stacks, which has its limits:
- A new fault under a fixed one's callers can pass for a rename, and is then flagged only if it's much worse.
- One report of the old name in the new version rules a rename out.
- A fault that resembles another can be WORSE against an old rate of 0, since an old stack counts only toward the fault that it's most like.

## What's proved
These hold of the report that the screen is drawn from.
- A fault's reach is the number of different installations recorded for its stacks, however often each crashed.
- A fault is called new exactly when none of its stacks scores 70% against any stack of the old version. The score itself, and the skipping of generic frames, are only tested.
- The report has verdicts and the old version's crash figures exactly when both versions have enough hours.
- Faults are in order of reach, which is also the order of their rates.
- A widespread new fault always gives HOLD. There's no HOLD unless a fault, or all crashes together, reached 20 installations. A fault whose rate hasn't risen isn't judged worse.
- A report that's sent again changes no count, and a version's hours are the sum of its periods' latest totals.

Only tested: reading the feed, reading each form of frame, telling libraries apart, filing each report under its version and stack, that each report ends up in exactly one fault, which old crashes make up a fault's old rate, the startup counts, and the screen.

## Size
Everything is kept in memory, and is assessed again when the feed grows, while the keys keep working. On test/large.py's feed, the first screen took 1.4 s for 200,000 reports drawn from 20,000 stacks, and 30 to 40 s and over 400 MB for a million drawn from 100,000. The time depends mostly on the number of different stacks.

## The code
| In src/ | What it does |
|-|-|
| feed, ledger | Follow the file, and record its lines |
| stacks, tally | Reduce a call stack, and count installations |
| similarity, search | Score two stacks, and find the closest |
| faults, report | Group, rank, compare and advise |
| monitor, status, demo | Keep the screen's data up to date, from a file or the demo |
| view, app, summary, ranking, details, help | The screen and its keys |
