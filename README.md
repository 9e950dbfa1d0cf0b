# crashwatch

Hours after an update, a release manager has to decide whether to keep distributing it. crashwatch is a terminal program that helps with that. It follows a file of crash reports and usage totals for the old and the new version, groups the crashes into faults by their call stacks, and tells a widespread new fault from a few installations that keep crashing.

## Running it

Run these from the top of the project:

    stet build -o tmp/crashwatch
    tmp/crashwatch watch sample/feed.jsonl --old 128.0 --new 129.0

The screen then shows this, and keeps up as the file grows:

```
 Since 2027-01-05 (1 period).
 Version                    Hours of use Installs hit Per 10,000 h      Crashes
 old 128.0                        40,000           16          4.0           16
 new 129.0                        20,000           31         15.5           53
 ──────────────────────────────────────────────────────────────────────────────
  HOLD  1 widespread new fault, crashes overall much worse
  STUCK  2 installations crashed repeatedly at startup.
 ──────────────────────────────────────────────────────────────────────────────
  All (3)   New or worse (2)   Stuck at startup (1)
 Fault Crashes in                   Installs Rate Was Crashes Stuck Pattern
 NEW   Av1::CopyPlane                     21 10.5   -      21       widespread
 known Tiles::Submit                       8  4.0 4.0       8
 NEW   Store::Migrate                      2  1.0   -      24     2 repeating
```

The advice is HOLD, because the old version had nothing like the first fault, and it has reached 21 installations. The second fault is an old one whose function was renamed. The third sent the most reports, but they came from just two installations. With no cause to hold, the advice is CARRY ON, and until both versions have enough use, it's WAIT. Read the [limits](#limits) before you rely on it.

Up and Down choose a fault, Enter shows its stacks, and Esc goes back. `?` explains the words and the keys, and `q` quits. To watch the first day of a made-up release in about a minute, run `tmp/crashwatch demo`.

## What's proved and what's only tested

The proofs start at a line of the feed that has been parsed, and end at the assessment that the screen is drawn from. They don't rule out a panic, as on an overflow. [How it decides](#how-it-decides) explains the terms. These are proved for the whole feed:

- **Counting.** Each report counts once, and each of the new version's is in exactly one fault. A version's hours are the sum of its periods' latest totals. An installation counts once toward a fault, however often it crashed, and faults are ranked by that count. Stuck installations are counted exactly.
- **Stacks.** A stack is the first six different functions that aren't skipped. Writing `library!` before a function changes no stack, if that library's name has just the characters that NOTES.md lists and `--skip` doesn't name it. A fault's stacks crash in one function and are similar to its first, and no two faults' first stacks could have been joined.
- **NEW.** A fault is NEW exactly when none of its stacks is similar to an old one. An unchanged stack is never in a NEW fault. Nor is a stack of two or more functions in which just one was renamed, if neither version has both names. The fast search finds just what scoring every stack would.
- **WORSE.** An old stack counts toward one fault at most, the one that it's most like. An old fault is WORSE exactly as the rule says, and never unless its rate is at least twice what its exact stacks had. With the same hours and old count, it stays WORSE on more installations.
- **The advice.** It's WAIT, with no verdicts, exactly when a version has too few hours. Otherwise it's HOLD exactly as the rule says, and never if fewer than 20 installations crashed.

The screen usually opens on a window of recent periods. It's proved that a window counts just its own hours and reports, lists exactly the faults that have a report in it, and never changes a fault's stacks or whether it's NEW. Its ranking, WORSE and advice follow the rules above on its own figures, and it also gives WAIT if a report has no period. It's also proved that cutting periods into a trend's rows puts each in exactly one.

These are only tested:

- The program follows the file, parses its lines, reads the command line and the keys, and draws the screen. That includes working out Rate and Was from the proved counts.
- It knows which functions are generic, takes off what a debugger writes, and finds the function, library and folder in each form of frame. The proofs take those as the program reads them.
- It finds a function's short name, and the function that a closure came from. "Similar" relies on these, so a slip could make a new fault pass for a known one with every proof still true.
- It chooses a fault's first stack, the fault for a stack that could go to several, and the order of ties. The order of the reports makes no difference, and nor do their periods for the whole feed.
- It opens on the right window and moves it as the keys say. A trend's figures are right, and `g` changes nothing else.
- It labels a fault as "repeating", gives the most crashes on one installation, and searches quickly.

## Reference

### Options
| Option | What it does |
|-|-|
| `--min-hours 500` | It sets the use that each version needs, in place of 10,000 hours. |
| `--since 2027-01-05` | It fixes where the window starts, which needn't be a period's name. |
| `--skip 'log::*'` | It names another generic frame. A final `*` matches any ending. |

### The feed
The feed is one file, with a JSON object on each line, in any order:

```json
{"type":"usage","version":"129.0","period":"2027-01-05T09","hours":12000}
{"type":"crash","id":"r1","version":"129.0","period":"2027-01-05T09","install":"a91f","uptime":4,"stack":["abort","Store::Migrate","main"]}
```

`hours` is the whole hours of use in that period, over all installations. `install` is any anonymous token that stays the same for an installation, `uptime` is the whole seconds from launch to crash, and `stack` starts with the innermost function. A crash may have no `period`. A report whose `id` was seen before is ignored, and a later total for a period replaces the earlier one.

**Name the periods so that they sort as text.** `2027-01-05T09` and `d09` do, but `d9` and `d10` don't, and nor do `mon` and `fri`.

**Rotate the feed by renaming it,** and not by cutting it as logrotate's `copytruncate` does. Once the program finds the file cut short, it warns that reports may be missing until you quit.

### How it decides
- **A stack** is its six innermost different functions that aren't generic, as `abort`, `memcpy` and bare addresses are. **A fault** is a group of similar stacks that crash in the same function.
- **Similar** means that 70% of two stacks line up, with the inner frames counting most. A name that only the old version has can line up with one that only the new version has, as a rename. That earns 55% of the credit, or 90% if it keeps its **short name**, which leaves out the namespace, the class and the style of spelling.
- **The rate** is installations affected for each 10,000 hours. **Was** is the rate of the old stacks that are most like a fault: those that crashed in its own function, and those of one other, the widest, which it may have been renamed from.
- **NEW** means that the old version has no similar stack.
- **WORSE** means an old fault on 20 installations or more, at twice its old rate or more, and beyond chance. Chance may have moved a count of n by 2√n + 3, rounded down, so the rate must still have risen with the new count that much lower and the old one that much higher.
- **Widespread** means 20 installations or more, and a rate of at least 1. The advice is **HOLD** if a widespread fault is NEW or WORSE, or if all crashes together are widespread and WORSE.
- **Stuck** counts installations that crashed more than once within 60 seconds of a launch. It doesn't change the advice.

Tab, Left and Right choose whether to list all faults, the new or worse ones, or those with stuck installations.

### The window
An installation counts once while its hours keep adding up, so weeks of the old version beside hours of the new can make an unchanged fault look WORSE. Both are therefore compared over one window, which is every period from its start onward.

If any report has a period, the window starts at **the release**, the first period in which the new version has more than 0 hours. With no such report or period, you see the whole feed. `w` goes from any window to the whole feed, and from there to the window from the release. `[` adds the period before the window, and `]` drops its first.

The window decides the hours, counts, ranking, WORSE and the advice. The whole feed still decides which stacks form a fault, what was renamed, what's NEW, and which old stacks make up Was. While any report has no period, every window gives WAIT and there are no trends, but `w` still shows the whole feed.

### The trend
`t` shows the chosen fault's trend, with a row for each period, latest first. `g` puts 6 periods in a row, then 24, and then 1 again. Rows are cut from the first period, so only the latest may be short. A row's rates come from its own hours and installations, and an installation counts once in it.

### Forms of frame
| Form | Written | Read as |
|-|-|-|
| With an offset | `Paint+0x1c`, `Paint + 0x1c`, `Paint@0x1c` | `Paint` |
| With a decimal offset | `Paint + 32`, `Paint + 32 (paint.cpp:14)` | `Paint` |
| With endings in square brackets | `Paint [paint.cpp : 14 + 0x5]`, `Paint [clone .isra.0] [clone .cold]` | `Paint` |
| With parameters | `Paint(int)`, `Paint(int) const`, `Paint(int) && noexcept` | `Paint` |
| With its library | `xul.dll!Paint`, `Browser Framework!Paint` | `Paint` |
| As glibc writes it | `libxul.so(Paint+0x1c)`, `browser(Paint+0x1c) [0x7f04]` | `Paint` |
| With its library's folder | `C:\Program Files\xul.dll!Paint`, `/lib/libxul.so(Paint+0x1c)` | `Paint` |
| With a build's ending | `wr::draw::h0123456789abcdef` | `wr::draw` |
| As a compiler's piece | `Paint.cold`, `Paint.cold.1`, `Paint.part.0`, `Paint.isra.0`, `Paint.constprop.0`, `Paint.llvm.123`, `Paint.part.0.cold` | `Paint` |
| After a number or an address | `#1  Paint`, `0x7f04 Paint`, `#1  0x7f04 in Paint` | `Paint` |
| With a debugger's arguments | `Paint (n=3)`, `Paint (n=3) at a.cpp:14`, `Paint(int) () from /lib/libxul.so` | `Paint` |
| A library with no function | `nv.dll`, `nv.dll+0x51`, `nv.dll@0x51`, `nv.dll(+0x51)`, `C:\Users\ann\nv.dll+0x51` | the library `nv.dll` |

The forms may come together, as in `libstdc++.so.6!Sort(int)+0x1c`. NOTES.md has the fine points of each.

A `--skip` pattern is matched against the name as it's read, with its library and without. If it gives a folder, it skips only frames that are written with that folder. So `Die`, `'libc.so.6!*'` and `'/lib/libc.so.6!*'` all skip `/lib/libc.so.6(Die+0x10)`. A library with no function is skipped by `libc.so.6` and by `'libc.so.6!*'`.

A closure is a frame of its own, but it has the short name of the function that it came from. These are the forms for a function `F`, with any numbers and parameters:

| From | Written |
|-|-|
| GCC | `F()::{lambda()#1}::operator()` |
| LLVM | `F()::'lambda'()::operator()`, `F()::'lambda0'(int)::operator()`, `F()::$_0::operator()` |
| Windows | `F::<lambda_1>::operator()`, `F::__l2::<lambda_1>::operator()`, ``` `F'::`2'::<lambda_1>::operator() ``` |
| Rust | `F::{{closure}}`, `F::{closure#0}`, `F::closure$0` |
| Go | `F.func1`, `F.func1.2` |

## Limits

The thresholds weren't tuned on real crashes.

**The feed**
- Late usage totals can give a false WORSE if they're the new version's, and a false CARRY ON if they're the old one's. There's no warning.
- A restart after a rotation forgets the earlier reports, and can turn HOLD into CARRY ON.
- Bad lines and a misspelled version are shown on the screen, but don't hold back CARRY ON.
- Reports that are added and cut away between two reads are never counted. That goes unnoticed if the file is cut and refilled, filled and cut back, or rotated twice in that time. Reads are half a second apart, plus the time that an assessment takes.

**Faults**
- With little use of the old version, steady faults can be NEW by chance, as with 10,000 old hours beside 300,000 new.
- One new function that's reached by many different stacks is several faults, and may give no HOLD. So is endless recursion.
- In a form that isn't listed above, a generic frame isn't recognized, so different faults can be taken for one. `libc.so.6(+0x42520)`, `<signal handler called>` and `Browser Helper (GPU)!abort` aren't generic, and need `--skip`.
- A closure in a form that isn't listed can hide a new fault, since it may pass for an unrelated one that moved.
- A library with no function keeps a folder such as `\\host\ann\`, and can then be a fault for each user.

**Renamed and inlined functions.** Stacks alone can't say which old fault a changed stack continues, so that's inferred.
- A new fault under a fixed one's callers can pass for a rename, and is then flagged only if it's much worse.
- One report can tip an inferred rename, toward HOLD or toward CARRY ON. One of the old name in the new version, or of the new name in the old, rules the rename out. One that's halfway between a new fault and a fixed one gives the new fault the fixed one's record.
- Where a fault's stack changed, one report can move an old record to or from it, and leave a steady fault WORSE. A fault from before the window can supply that record, with a Was of 0.0.
- A function that's renamed along with its caller can be NEW.
- A fault that resembles another can be WORSE against a Was of 0.0. So can one of two steady faults that are renamed under the same callers.
- A function that several old ones were merged into can be WORSE, since it gets the record of only one of them.

**The window and the screen**
- Testers' early hours pull the window's start back. Move it with `]` or `--since`.
- A long window dilutes a fault that has only just begun. It also favors the version that installations have run for longer.
- If the same installations keep crashing, a short latest row of the trend can have a higher rate than the full ones, though nothing has changed.
- On 10 rows, a window's advice can show without the warnings about the feed.

**Size**
- Everything is kept in memory. Whenever the file changes, all of it is read and assessed again, while the keys keep working.
- On test/large.py's feed, the first screen took 2.5 s for 200,000 reports, and 12 s for a million. A million took 600 MB, or up to 1.4 GB with periods, and moving their window took 2 s.
- If nearly every frame has one of a few dozen method names, and each class is in just one version, it can take five times as long.
- The time grows with the square of the number of faults that crash in one function. With 16,000 of them it was 15 s, so name such a function with `--skip`.

## The code
To check a change, run `stet prove --thorough` and `stet test --thorough --scripts`. slow/same_names.py is a longer test of speed, which is run by hand.

| In src/ | What it does |
|-|-|
| feed, ledger, timeline | Follow the file, and record its lines, in all and by period |
| frames/ | Find a frame's library, function and short name. debugger, symbols and function_names take a frame apart, in that order |
| stacks, tally, impact | Reduce a call stack, and count installations |
| similarity, branches, search | Score two stacks, and find the closest in a tree of them |
| faults, assessment | Group, rank, compare and advise |
| calendar, row_span, survey | Say where a window starts, cut its periods into rows, and count it and the trends |
| promises, window_promises, resemblance, proofs/ | State what users rely on and what "similar" means, and hold the lemmas. None of it runs |
| main, monitor, status, demo | Start the program, and keep the screen's data up to date |
| view, app, display, summary, ranking, details, trend, warnings, help | Draw the screen, and take its keys |
| end_to_end/, main.fakes | Test the whole program on a fake terminal and disk |
