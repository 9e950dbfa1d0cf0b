# crashwatch

A release monitor for the terminal. It groups crash reports by their call stacks, and separates a widespread new fault from a few installations that crash repeatedly.

```
 Since 00:00 (80 periods).
 Version                     Hours of use Installs hit Per 10,000 h      Crashes
 old 128.0                        366,600          732         20.0          733
 new 129.0                        113,400          347         30.6          822
 ───────────────────────────────────────────────────────────────────────────────
  HOLD  1 widespread new fault, 1 old fault much worse
  STUCK  3 installations crashed repeatedly at startup.
 ───────────────────────────────────────────────────────────────────────────────
  All (10)   New or worse (5)   Stuck at startup (1)
 Fault Crashes in                   Installs Rate Was Crashes Stuck Pattern
 known render::TileCache::Submit         103  9.1 7.8     103       widespread
 NEW   media::Av1Decoder::CopyPlane       76  6.7   -      76       widespread
 WORSE net::Http3Stream::OnReset          45  4.0 0.8      45       widespread
 NEW   profile::Store::Migrate             3  0.3   -     320     3 repeating
```

## Running it

    stet build -o tmp/crashwatch
    tmp/crashwatch demo
    tmp/crashwatch watch feed.jsonl --old 128.0 --new 129.0

`demo` plays the first day of a made-up release in about a minute. `watch` follows a file as it grows or is rotated. Add `--min-hours 500` to change the use that each version needs, `--since 2027-01-05` to fix where the window starts, and `--skip 'log::*'` to name more generic frames.

Up and Down choose a fault, Enter shows its stacks beside the old version's, `t` shows its trend, and Esc goes back. In the trend, `g` puts several periods in a row. Tab, Left and Right choose a list. `w`, `[` and `]` move the window. `?` explains the words and the keys, and `q` quits.

The feed is one file, with a JSON object on each line, in any order:

```json
{"type":"usage","version":"128.0","period":"2027-01-05T09","hours":48000}
{"type":"usage","version":"129.0","period":"2027-01-05T09","hours":12000}
{"type":"crash","id":"r1","version":"129.0","period":"2027-01-05T09","install":"a91f","uptime":4,"stack":["abort","Store::Migrate","Store::Open","main"]}
```

`hours` is the whole hours of use in that period, over all installations. `install` is any anonymous token that stays the same for an installation, `uptime` is the whole seconds from launch to crash, and `stack` starts with the innermost function. A crash with no `period` may leave it out or give `null`. Any other that's empty or isn't text makes a bad line, as `null` does on a usage line. A report whose `id` was seen before is ignored, and a later total for a period replaces the earlier one.

**Rotate the feed by renaming it,** and not by cutting it as logrotate's `copytruncate` does. Reports that are added and then cut away between two reads are never counted. Once the program finds a file shorter than what it has read of it, it says `The feed was cut short. Reports may be missing.` until you quit. A file that's cut and refilled, or rotated twice, between two reads can still lose reports unnoticed. So can a cut that takes only what wasn't yet read, as when an empty file is filled and emptied again. Reads are half a second apart, plus the time that an assessment takes.

## The window
An installation counts once while its hours keep adding up, so weeks of the old version beside hours of the new can make an unchanged fault look WORSE. Both are therefore compared over one window, which is every period from its start onward. A line above the totals gives it, and how many of the new version's reports it leaves out.

**Name the periods so that they sort as text.** `2027-01-05T09`, `2027-01-05` and `d09` do. `d9` and `d10` don't, nor do `mon` and `fri`, or `23:00` and the next day's `00:00`.

- If any report has a period, the window starts at **the release**: the first period in which the new version has more than 0 hours, kept up to date as the feed grows. With no such report or period, you see the whole feed.
- `--since TEXT` fixes the start instead. It needn't be a period's name.
- `w` goes from any window to the whole feed, and from there to the window from the release.
- `[` adds the period before the window, and `]` drops its first, but never its only one. A moved start stays put. Neither does anything in the whole feed.

The window decides hours, counts, rates, ranking, patterns, WORSE and the advice, including whether there's enough use. A fault with no report in it isn't listed, and ties keep the whole feed's order. **The whole feed still decides** which stacks form a fault, what was renamed, what's NEW, and which old stacks make up an old rate. If those crashed only before the window, Was is 0.0, and the details say so. If the whole feed has more stuck installations, the STUCK line gives that number too.

**A report with no period** is in no window. While either version has one, every window gives WAIT, and there are no trends. `w` still shows the whole feed.

**The trend** has a row for each period of the window, or of the whole feed, latest first, with the figures of that period alone. A rate is `-` during WAIT, or where its version has no hours in the whole row, and Was is `-` for a NEW fault.

`g` goes from 1 period in a row to 6, then to 24, and back to 1. The choice stays until you quit. Rows are cut from the first period, so only the latest may be short, and one is named as `p01 to p06`, or by its only period. A row adds up its periods' hours and installations, and its rates come from those totals. **An installation counts once in a row,** however many of its periods it crashed in. So if the same ones keep crashing, a row has fewer than its periods' sum, and a short latest row can have a higher rate than the full ones though nothing has changed.

A window has two limits:
- Testers' early hours pull the start back, since one hour of the new version makes a release. Move the start with `]` or `--since`.
- A long window favors the version that installations have run for longer. Each of them counts once, over more hours.

## Forms of frame
| Form | Written | Read as |
|-|-|-|
| With an offset | `Paint+0x1c`, `Paint + 0x1c`, `Paint@0x1c` | `Paint` |
| With a decimal offset | `Paint + 32`, `Paint + 32 (paint.cpp:14)` | `Paint` |
| With endings in square brackets | `Paint [paint.cpp : 14 + 0x5]`, `Paint [clone .isra.0] [clone .cold]` | `Paint` |
| With parameters | `Paint(int)`, `Paint(int) const`, `Paint(int) && noexcept` | `Paint` |
| With its library | `xul.dll!Paint`, `Browser Framework!Paint` | `Paint` |
| As glibc writes it | `libxul.so(Paint+0x1c)`, `browser(Paint+0x1c) [0x7f04]` | `Paint` |
| With its library's folder | `C:\Program Files\xul.dll!Paint`, `/lib/libxul.so(Paint+0x1c)` | `Paint` |
| With a build's ending | `wr::draw::h0123456789abcdef` | `wr::draw` |
| As a compiler's piece | `Paint.cold`, `Paint.cold.1`, `Paint.part.0`, `Paint.isra.0`, `Paint.constprop.0`, `Paint.llvm.123`, `Paint.part.0.cold` | `Paint` |
| After a number or an address | `#1  Paint`, `0x7f04 Paint`, `#1  0x7f04 in Paint` | `Paint` |
| With a debugger's arguments | `Paint (n=3)`, `Paint (n=3) at a.cpp:14`, `Paint(int) () from /lib/libxul.so` | `Paint` |
| A library with no function | `nv.dll`, `nv.dll+0x51`, `nv.dll@0x51`, `nv.dll(+0x51)`, `C:\Users\ann\nv.dll+0x51` | the library `nv.dll` |

The forms may come together, as in `libstdc++.so.6!Sort(int)+0x1c`. **In any other form, a generic frame isn't recognized,** so different faults can be taken for one. Name such frames with `--skip`.
- The library is what stands before the first `!`, if that's one or more ASCII letters, digits, spaces, `.`, `_`, `-` or `+`, and its last word isn't `operator`. So `bool operator!=` and `Vec::operator!` are functions.
- `library(function+0x1c)` means `library!function` if that name stands for a library, as below, or if the frame ends in an address such as `[0x7f04]`. With no function, it means `library+0x1c`. Any other such parentheses are parameters, so `Fill(a+0x10)` is `Fill`.
- A frame's number and its address each come first, in that order, and have spaces after them. An address with no function is generic, as in `0x7f04 + 8` and `0x7f04 in ?? ()`.
- A debugger's arguments are in parentheses after a space. They end the frame, or stand before ` at FILE:LINE` or ` from LIBRARY`, which means `LIBRARY!function`.
- In every form, a library may follow a folder, which is dropped. That begins with `/`, `./`, `../` or a drive such as `C:\`, and runs to the last `/` or `\` before the library. A library with no function keeps any other, such as `\\host\ann\`, and can then be a fault for each user.
- A decimal offset ends the frame, or stands before a last note in parentheses, which goes with it. So `Row<N + 1>::Get` has none.
- An ending in square brackets follows a space, and isn't empty. So `-[View draw:]` and `Vec::operator []` have none.
- A build's ending is `::h` and exactly 16 lower-case hexadecimal digits.
- A piece's numbers are decimal, and it may have several endings. `Row.part` and `Row.colder` have none.
- A name stands for a library if it ends in `.dll`, `.exe`, `.dylib` or `.so` in either case, or in `.so` and numbers, as `libc.so.6` does. Two different libraries are no more alike than two unrelated functions.
- A generic frame is skipped whichever library it's in. A `--skip` pattern is matched against the name as it's read, with its library and without. It may leave out the folder, and if it gives one, it skips only frames that are written with it. So `Die`, `'libc.so.6!*'` and `'/lib/libc.so.6!*'` all skip both `/lib/libc.so.6!Die(int)+0x1c` and `/lib/libc.so.6(Die+0x10)`. A library with no function is skipped by its own name, as in `--skip libc.so.6`, and by `'libc.so.6!*'`.

### Closures
A closure is a frame of its own, but it goes by the function that it came from. So closures of `net::Evict` and `disk::Evict` can be one that moved, and a closure of `media::Decode` is as unlike them as that function is. These are the forms for a function `F`, with any numbers and parameters:

| From | Written |
|-|-|
| GCC | `F()::{lambda()#1}::operator()` |
| LLVM | `F()::'lambda'()::operator()`, `F()::'lambda0'(int)::operator()`, `F()::$_0::operator()` |
| Windows | `F::<lambda_1>::operator()`, `F::__l2::<lambda_1>::operator()`, ``` `F'::`2'::<lambda_1>::operator() ``` |
| Rust | `F::{{closure}}`, `F::{closure#0}`, `F::closure$0` |
| Go | `F.func1`, `F.func1.2` |

**A closure in any other form can hide a new fault,** since it may pass for an unrelated one that moved.

## How it decides
- **A stack** is its six innermost functions that aren't generic, as `abort`, `memcpy` and bare addresses are. **A fault** is a group of similar stacks that crash in the same function.
- **Similar** means that 70% of two stacks line up, with the inner frames counting most. A name that only the old version's stacks have can line up with one that only the new version's have, for part of the credit. That's how a renamed function is recognized.
- **The rate** is installations affected for each 10,000 hours. Until both versions have 10,000 hours, the screen says WAIT and shows no rates or verdicts.
- **The old rate** is of the old stacks that are most like a fault: those that crashed in its own function, and those of one other, the widest, which it may have been renamed from.
- **NEW** means that the old version has no similar stack. **WORSE** means an old fault on 20 installations or more, at twice its old rate or more, and by more than chance would explain.
- **Widespread** means 20 installations or more, and a rate of at least 1. The advice is **HOLD** if a widespread fault is NEW or WORSE, or if all crashes together are widespread and WORSE.
- **Stuck** counts installations that crashed more than once within 60 seconds of a launch. It's called out by itself, and doesn't change the advice.

These thresholds weren't tuned on real crashes.

Stacks alone can't say which old fault a changed stack continues. That's inferred, which has its limits:
- A new fault under a fixed one's callers can pass for a rename, and is then flagged only if it's much worse.
- One report can tip an inferred rename, toward HOLD or toward CARRY ON. One of the old name in the new version, or of the new name in the old, rules the rename out. One that's halfway between a new fault and a fixed one gives the new fault the fixed one's record.
- Where a fault's stack changed, as when a function was inlined, one report can move an old record to or from it, even if nothing was renamed. One new report of the old stack takes that stack's record, and can leave a steady fault WORSE.
- A fault from before the window can supply that record, since the whole feed chooses it. A steady, renamed fault can then be WORSE against a Was of 0.0, and its details say that the old version had it only before the window.
- A function that's renamed along with its caller can be NEW.
- Of two steady faults that are renamed under the same callers, one can be WORSE, since both old stacks go to the other.
- A fault that resembles another can be WORSE against an old rate of 0, since an old stack counts only toward the fault that it's most like.
- A function that several old ones were merged into can be WORSE, since it gets the record of only one of them.

## What's proved
The proofs start at a line of the feed that has been parsed, and end at the report that the screen is drawn from. They don't rule out a panic, as on an overflow, which is checked at run time. Counting, NEW, WORSE and the advice are stated for the whole feed. The screen usually opens on a window, which has its own list.

**Counting**
- Each report is filed under its version, its stack, its installation and any period, and changes no other count. One that's sent again, or that names another version, changes none. A version's hours are the sum of its periods' latest totals.
- Each of the new version's stacks is in exactly one fault, and the faults' crashes add up to its reports.
- A fault's reach is the number of different installations that crashed by its stacks, however often each did. Its stuck count is the number that did so twice or more within 60 seconds of a launch. The same goes for each version's totals, so a stuck installation of the new version is always in its total.
- Faults are in order of reach, which is also the order of their rates.

**Stacks**
- A stack is the first six different functions that no generic or `--skip` pattern names.
- Writing `library!` before a function that had none changes no stack, unless a `--skip` pattern matches it with that library. So a generic frame is still skipped. That's only so if the library's name has just the characters that "Forms of frame" lists: `Browser Helper (GPU)!abort` isn't skipped. If a frame begins with `#` or `0x`, or has a space before a `(`, it's proved just of what's left once a debugger's parts are taken off.
- A fault's stacks all crash in one function, and are similar to its first stack. No two faults' first stacks could have been joined by that rule.

**NEW**
- A fault is NEW exactly when none of its stacks is 70% similar to any of the old version's. "Similar" has a plain definition of its own in src/resemblance.stet, but that relies on short names, which are only tested. A short name is a function's name without its namespace, class or style of spelling.
- A stack that the old version had, unchanged, is never in a NEW fault. Nor is a stack in which just one function was renamed, if it has at least one other, and neither version has the other's name for that function.
- A fault is always NEW if it shares no function with the old version, even by its short name.
- A search for a similar stack finds just what scoring every stack would: the best score of 70% or more, and the earliest stack in a tie.
- A fault that isn't NEW comes with one of its stacks, a similar old one and their true score.

**WORSE**
- An old stack that's similar to any new one goes to exactly one fault, which has a stack that's most like it. An unchanged stack always counts toward its own fault.
- A fault's old rate counts just some of the old stacks that go to it: those that crashed in its own function, and those of the one other function where they reached the most installations.
- A fault in a function that never crashed before has an old rate no higher than that of the old version's worst function.
- A fault that isn't NEW is WORSE exactly when it's on 20 installations or more, at twice its old rate or more, and beyond chance. Chance may have moved a count of n by 2√n + 3, rounded down, so the rate must still have risen with the new count that much lower and the old count that much higher.
- With the same hours and the same old count, whatever is WORSE on some number of installations is WORSE on any more. That goes for a fault that isn't NEW, and for all crashes together.
- With 100 installations or more in each version, a doubling is never put down to chance.
- A fault is never WORSE unless its rate is at least twice what its exact stacks had in the old version. That doesn't protect a steady fault whose stacks changed, as when a function was renamed or inlined, in the whole feed or in a window.

**The advice**
- It's WAIT, and the report has no verdicts and none of the old version's crash figures, exactly when a version has too few hours.
- Otherwise it's HOLD exactly when a widespread fault is NEW or WORSE, or all crashes together are widespread and WORSE.
- With enough hours, a widespread stack gives HOLD if no stack that crashes in the same function is similar to an old one.
- There's no HOLD if fewer than 20 installations crashed in the new version. With 20 or more, one report can tip the advice either way, even if nothing was renamed.

**A window**
- Its hours are those of the periods from its start onward. Its totals, and each fault's reach, crashes, stuck count and old count, are of just the reports in those periods, with each installation counted once.
- Each of its faults has the stacks and the old stacks that it has in the whole feed. If it has a verdict, it's NEW exactly when it's NEW in the whole feed.
- A fault is listed, once, exactly when it has a report in the window, and faults are in order of their reach there. The reports in it and those left out add up to all of the new version's.
- It's WAIT, with no verdicts, exactly when a report has no period or a version has too few hours in the window. Otherwise widespread, WORSE and HOLD follow the rules above, on the window's own figures.
- There's no HOLD if fewer than 20 installations crashed in it, and a fault is never WORSE unless its rate is at least twice what its exact stacks had in the old version, in that window.
- The period that's found as the release has hours of the new version, and no earlier one has.

**The trend**
- Each period of the window, or of the whole feed, is in exactly one row, and no other period is in any. Only one row may have fewer periods than were chosen, and none has more. That's proved of how the periods are cut into rows, and drawing them is only tested.

**Only tested**
- That the release and the list of periods are worked out from the feed on the screen, with its versions the right way round.
- Which window is shown at first and after each key, its number of periods, and the order of faults that tie in it.
- The trend's figures, including that an installation counts once in a row, the order of its rows, and that `g` changes nothing else.
- That giving reports their periods changes no verdict or advice for the whole feed.
- Following the file, parsing its lines, the command line, and the screen with its keys. That includes the figures under Rate and Was, which the screen works out from the proved counts and hours.
- Which functions are on the generic list, reading glibc's form and a library's folder, telling which frames are a library with no function, and dropping a frame's offsets, parameters and endings, and all that a debugger writes around it. The claims take each frame's folder, library and function as the program reads them.
- Finding a function's short name, and the function that a closure came from. A possible rename earns 90% of the credit if it keeps that name, and 55% if not. So a wrong short name can make a new fault pass for a known one, or the reverse, with every proof still true.
- Which stack is first in a fault, which fault gets a stack that could go to several, and that the order of the reports makes no difference.
- That a search is quick, however many functions share a short name.
- The "repeating" label, and the most crashes on any one installation.

## Size
Everything is kept in memory, and is assessed again when the feed grows, while the keys keep working. On test/large.py's feed, the first screen took 2.5 s for 200,000 reports drawn from 20,000 stacks, and 12 s and 600 MB for a million drawn from 100,000. It takes as long if every fifth method is named `Run`, which slow/same_names.py checks. If nearly every frame has one of a few dozen method names, and each class is in just one version, it can take five times as long. The time grows with the square of the number of faults that crash in one function. With 16,000 of them it was 15 s, so name such a function with `--skip`. Periods on the reports add little time, but nearly double the memory: a million over 28 periods took 1 GB, and 1.4 GB as the feed grew. Moving the window doesn't assess the feed again, or wait for that. It took 0.4 s for 200,000 reports, and about 2 s for a million. `g` goes through no reports, and showed no delay on a million. Whenever the file changes, all of it is read to see whether it was rewritten.

## The code
| In src/ | What it does |
|-|-|
| feed, ledger, timeline | Follow the file, and record its lines, in all and by period |
| debugger, symbols, stacks, tally, impact | Read a frame, reduce a call stack, and count installations |
| similarity, short_names, closures | Score two stacks |
| branches, search | Arrange a version's stacks in a tree, and find the closest |
| faults, report | Group, rank, compare and advise |
| calendar, grouping, survey | Say where a window starts, cut its periods into rows, and count it and the trends from the whole feed's faults |
| promises, window_promises, resemblance, proofs/ | State what users rely on and what "similar" means, and hold the lemmas. None of it runs |
| monitor, status, demo | Keep the screen's data up to date, from a file or the demo |
| view, app, summary, ranking, details, trend, help | The screen and its keys |
