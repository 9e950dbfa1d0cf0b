# Notes

## Rules that must always hold
1. One installation counts once toward a fault's reach, however often it crashes, by however many of the fault's stacks and in however many periods. That goes for the whole feed, a window and a row of the trend.
2. A fault is called new only when no sufficiently similar stack exists in the older version. Generic frames and renamed functions don't make an old fault new. Stacks alone can't say which old fault a changed stack continues, so that's inferred, and just these limits are allowed:
   - One report can tip an inferred rename, toward HOLD or toward CARRY ON.
   - Of two steady faults that are renamed under the same callers, one can be WORSE.
   - Where a fault's stack changed, one report can move an old record to or from it, and a fault from before the window can supply that record.
   - A function that's renamed along with its caller can be NEW.
3. No comparison is offered until both versions have enough recorded use. In a window, that's use in the window, and none is offered while either version has a report with no period.
4. Faults are ranked by installations affected for the amount of use, and never by how many reports they sent.
5. A few installations' crashes are never cause to hold a release, however many there are, except through the limits in rule 2. If they keep failing at startup, that's called out separately.
6. No report is lost or counted twice. If part of the feed can't be read, or a file is found shorter than what was read of it, the screen says so. The limit is what no read can see: a file that's cut and refilled, filled and cut back, or rotated twice, between two reads.
7. Writing a function in any form that README.md lists changes no count, verdict or advice, unless the user's own `--skip` names that library. A generic frame is skipped, whichever library it's in.
8. A closure in any form that README.md lists goes by the function that it came from, so two are never alike just for being closures.
9. With the same hours and the same old count, whatever is WORSE on some number of installations is WORSE on any more.
10. A window counts exactly its own hours and reports. Moving it never changes a fault's stacks, or whether a fault with a verdict is NEW.
11. Each period of the window, or of the whole feed, is in exactly one row of the trend.

## Other rules
### Frames
- Crashes with nothing but generic frames are one fault, "(no usable frames)". A library with nothing after its `!` is a generic frame.
- Whatever follows a hexadecimal offset, or glibc's parentheses, is dropped.
- Endings in square brackets may stand on either side of an offset, or before the parameters. A compiler's piece may have its ending before or after the parameters and a build's ending.
- In glibc's form, a library's name may have any characters but `!:()<>[]`, so `bin/browser(f+0x1c) [0x7f04]` is `f`. An address only marks that form if it's the very last thing in the frame.
- A drive may also be written `C:/`. A folder may have a `!` in it, so if a frame that begins with one could be split at several libraries, it's split at the last that isn't inside an earlier one's brackets.
- A name that doesn't stand for a library keeps its folder, as in `/opt/browser+0x1c`, unless it's in glibc's form.
- A debugger's arguments are the first parentheses that could be. Endings in square brackets may follow. Brackets in their strings and characters don't count, and the `()` of `Task::operator ()` stays in its name.
- A frame that begins with a folder has no ` from LIBRARY` inside that folder, so `C:\Copy (2) from old\a.dll!f` is `f`.
- A frame with a library on both sides, as in `xul.dll!Paint () from libxul.so`, is skipped by a pattern for either.
- `--skip 'NAME!*'` skips a frame with no function only if that's read as a library: its name stands for one, or it's in glibc's form. So `'browser!*'` skips `browser(+0x1c) [0x7f04]`, and not the function `browser+0x1c`.

### Faults
- A library that has kept another folder, or is in other capitals, is as alike as a function that moved to another namespace. `libc.so.6` and `libc.so.7` are different libraries.
- A function has only moved if it keeps its own name and its template's arguments, less their namespaces. A piece with an unlisted ending after a listed one, such as `f.part.0.lto_priv.0`, goes by the function that it came from.
- Any name that ends in `.func` and a number is taken for a closure of what's before it.
- Only faults that the new version has are listed.
- An installation that fails at startup in two different faults is in the STUCK line, but in neither fault's own count.

### The feed
- Nothing is assessed until the feed has been read to its end. While it can't be read, what was last read whole stays up, with a warning, and the window moves over that.
- If the feed is rotated, replaced or emptied, what was already read still counts until the program is restarted.
- A file that's rewritten in place is read again from its start. Each period then has the last total that the file gives it, even if that's an older one.
- After a rotation, the old file is still followed until the next rotation, so cutting that one short brings the warning too.
- A report's id needs to be unique only within its version. Other versions' lines are named on the screen, and not counted.
- A bad line is skipped, and counted on the screen. Identical bad lines count once.
- A total of 0 hours names its period. A report that's sent again doesn't, and keeps the period that it first had, or none.

### The screen
- "Last data" is the time since the program last read anything, so a stale file looks fresh at the start.
- The list of stuck faults is ordered by stuck installations.
- The selection stays on its fault as the ranking changes. Until the user has chosen a fault or moved the window, it's on whichever is first. If the chosen fault is no longer listed, its details or trend close, and the selection is on the first fault.
- The window's keys also work in the details and the trend. One that has nothing to do leaves a start that follows the release following it.
- `g` scrolls the trend back to its latest row. It also changes the choice while the trend only says that reports have no period.
- The details list all of a fault's stacks in any window, in the whole feed's order.
- A control character in a frame or a period is shown as `?`.
- The exit code is 0 after q, 130 after Ctrl-C, 2 for a wrong command line, and 1 if the feed or the terminal can't be opened.
