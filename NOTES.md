# Notes

## Rules that must always hold
1. One installation counts once toward a fault's reach, however often it crashes, by however many of the fault's stacks and in however many periods. That goes for the whole feed, a window and a row of the trend.
2. A fault is called new only when no sufficiently similar stack exists in the older version. Generic frames and renamed functions don't make an old fault new. Stacks alone can't say which old fault a changed stack continues, so that's inferred, and just these limits are allowed:
   - One report can tip an inferred rename, toward HOLD or toward CARRY ON.
   - Of two steady faults that are renamed under the same callers, one can be WORSE.
   - Where a fault's stack changed, one report can move an old record to or from it, and a fault from before the window can supply that record.
   - A function that's renamed along with its caller can be NEW.
3. No comparison is offered until both versions have enough recorded use. In a window, that's use in the window, and none is offered while either version has a report with no period.
4. Faults are ranked by installations affected for the amount of use, and never by how many reports they sent.
5. A few installations' crashes are never cause to hold a release, however many there are, except through the limits in rule 2. If they keep failing at startup, that's called out separately.
6. No report is lost or counted twice. If part of the feed can't be read, or a file is found shorter than what was read of it, the screen says so. The limit is what no read can see: a file that's cut and refilled, filled and cut back, or rotated twice, between two reads.
7. Writing a function in any form that README.md lists changes no count, verdict or advice, unless the user's own `--skip` names that library. A generic frame is skipped, whichever library it's in.
8. A closure in any form that README.md lists goes by the function that it came from, so two are never alike just for being closures.
9. With the same hours and the same old count, whatever is WORSE on some number of installations is WORSE on any more.
10. A window counts exactly its own hours and reports. Moving it never changes a fault's stacks, or whether a fault with a verdict is NEW.
11. Each period of the window, or of the whole feed, is in exactly one row of the trend.

## Other rules
### Frames
- Crashes with nothing but generic frames are one fault, "(no usable frames)". A library with nothing after its `!` is a generic frame, and so is an address with no function, as in `0x7f04 + 8` and `0x7f04 in ?? ()`.
- The library is what stands before the first `!`, if that's one or more ASCII letters, digits, spaces, `.`, `_`, `-` or `+`, and its last word isn't `operator`. So `bool operator!=` and `Vec::operator!` are functions.
- A name stands for a library if it ends in `.dll`, `.exe`, `.dylib` or `.so` in either case, or in `.so` and numbers.
- `library(function+0x1c)` is glibc's form if that name stands for a library, or if an address such as `[0x7f04]` is the very last thing in the frame. The name may have any characters but `!:()<>[]`, so `bin/browser(f+0x1c) [0x7f04]` is `f`. With no function, it means `library+0x1c`. Any other such parentheses are parameters, so `Fill(a+0x10)` is `Fill`.
- A library's folder begins with `/`, `./`, `../` or a drive such as `C:\` or `C:/`, and runs to the last `/` or `\` before the library. It may have a `!` in it, so a frame that could be split at several libraries is split at the last that isn't inside an earlier one's brackets. A name that doesn't stand for a library keeps its folder, as in `/opt/browser+0x1c`, unless it's in glibc's form.
- Whatever follows a hexadecimal offset, or glibc's parentheses, is dropped. A decimal offset ends the frame, or stands before a last note in parentheses, which goes with it. So `Row<N + 1>::Get` has none.
- An ending in square brackets follows a space, and isn't empty, so `-[View draw:]` and `Vec::operator []` have none. It may stand on either side of an offset, or before the parameters.
- A build's ending is `::h` and exactly 16 lower-case hexadecimal digits. A piece may have several endings, with decimal numbers, before or after the parameters and a build's ending. `Row.part` and `Row.colder` have none.
- A frame's number and its address come first, in that order, and have spaces after them.
- A debugger's arguments are the first parentheses after a space that end the frame, or stand before ` at FILE:LINE` or ` from LIBRARY`. Endings in square brackets may follow. Brackets in their strings and characters don't count, and the `()` of `Task::operator ()` stays in its name.
- ` from LIBRARY` means `LIBRARY!function`, and a frame with a library on both sides is skipped by a pattern for either. There's none inside a folder that begins the frame, so `C:\Copy (2) from old\a.dll!f` is `f`.
- `--skip 'NAME!*'` skips a frame with no function only if that's read as a library: its name stands for one, or it's in glibc's form. So `'browser!*'` skips `browser(+0x1c) [0x7f04]`, and not the function `browser+0x1c`.

### Faults
- Two different libraries, even `libc.so.6` and `libc.so.7`, are no more alike than two unrelated functions. One that has kept another folder, or is in other capitals, is as alike as a function that moved to another namespace.
- A function has only moved if it keeps its own name and its template's arguments, less their namespaces. A piece with an unlisted ending after a listed one, such as `f.part.0.lto_priv.0`, goes by the function that it came from.
- Any name that ends in `.func` and a number is taken for a closure of what's before it.
- Only faults that the new version has are listed.
- An installation that fails at startup in two different faults is in the STUCK line, but in neither fault's own count.

### The feed
- Nothing is assessed until the feed has been read to its end. While it can't be read, what was last read whole stays up, with a warning, and the window moves over that.
- If the feed is rotated, replaced or emptied, what was already read still counts.
- A file that's rewritten in place is read again from its start. Each period then has the last total that the file gives it, even if that's an older one.
- After a rotation, the old file is still followed until the next rotation, so cutting that one short brings the warning too.
- A report's id needs to be unique only within its version. Other versions' lines are named on the screen, and not counted.
- A crash's `period` may be left out or `null`. Any other that's empty or isn't text makes a bad line, as `null` does on a usage line.
- A bad line is skipped, and counted on the screen. Identical bad lines count once.
- A total of 0 hours names its period. A report that's sent again doesn't, and keeps the period that it first had, or none.

### The screen
- "Last data" is the time since the program last read anything, so a stale file looks fresh at the start.
- The list of stuck faults is ordered by stuck installations.
- The selection stays on its fault as the ranking changes. Until the user has chosen a fault or moved the window, it's on whichever is first. If the chosen fault is no longer listed, its details or trend close, and the selection is on the first fault.
- The window's start follows the release as the feed grows, until it's fixed or moved. `]` never drops a window's only period, and `[` and `]` do nothing in the whole feed. A key that has nothing to do doesn't count as a move. These keys also work in the details and the trend.
- The line above the totals gives the window, and how many of the new version's reports it leaves out. If the whole feed has more stuck installations, the STUCK line gives that number too.
- Faults that tie in a window keep the whole feed's order, and the details list all of a fault's stacks in that order. If its old stacks crashed only before the window, Was is 0.0, and the details say so.
- No rate or verdict is shown during WAIT, and Was is `-` for a NEW fault. In the trend, a rate is also `-` where its version has no hours in the whole row. A row is named as `p01 to p06`, or by its only period.
- `g` scrolls the trend back to its latest row, and its choice stays until the user quits. It also changes the choice while the trend only says that reports have no period.
- A control character in a frame or a period is shown as `?`.
- The exit code is 0 after q, 130 after Ctrl-C, 2 for a wrong command line, and 1 if the feed or the terminal can't be opened.
