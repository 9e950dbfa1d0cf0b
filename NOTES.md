# Notes

## Open questions
- Should one installation be able to rule a rename out? If `Flush` became `Submit`, a single report of `Flush` in the new version makes a steady, widespread `Submit` fault NEW, and the advice HOLD. That sits badly with rules 2 and 5. It's kept, since to ignore such reports could pass a new fault off as a rename, and a needless hold does less harm.

## Rules that must always hold
1. One installation counts once toward a fault's reach, however often it crashes, and by however many of the fault's stacks.
2. A fault is called new only when no sufficiently similar stack exists in the older version. Generic frames and renamed functions don't make an old fault new.
3. No comparison is offered until both versions have enough recorded use.
4. Faults are ranked by installations affected for the amount of use, and never by how many reports they sent.
5. A few installations' crashes are never cause to hold a release, however many there are. If they keep failing at startup, that's called out separately.
6. No report is lost or counted twice. If part of the feed can't be read, the screen says so.
7. Writing a function with its library, an offset, its parameters or a build's ending changes no count, verdict or advice, unless the user's own `--skip` names that library.
8. A generic frame is skipped, whichever library it's in.

## Other rules
- Repeats of a function are dropped from a stack. Crashes with nothing but generic frames are one fault, "(no usable frames)".
- A `+0x` offset that ends its parentheses, as in glibc's `libxul.so(f+0x1c)`, is dropped with all that follows it. Anywhere else in parentheses, it's a part of the parameters.
- A library with nothing after its `!` is a frame with no symbol, and is skipped.
- A library in another folder, or in other capitals, is as alike as a function that moved to another namespace. `libc.so.6` and `libc.so.7` are different libraries.
- A function has only moved if it keeps its own name and its template's arguments, less their namespaces. A closure, or a compiler's piece such as `f.cold`, goes by the function that it came from.
- Only faults that the new version has are listed. The order of the crash reports makes no difference to them.
- An old stack counts toward the old rate of one fault at most, the one that it's most like. Another fault that resembles it isn't new, but may have an old rate of 0.
- An installation that fails at startup in two different faults is in the STUCK line, but in neither fault's own count.
- The list of stuck faults is ordered by stuck installations.
- Nothing is assessed until the feed has been read to its end. While it can't be read, the last report stays up, with a warning.
- If the feed is rotated, replaced or emptied, what was already read still counts until the program is restarted.
- A file that's rewritten in place is read again from its start. Each period then has the last total that the file gives it, even if that's an older one.
- After a rotation, the old file is still followed until the next rotation.
- A report's id needs to be unique only within its version. Other versions' lines are named on the screen, and not counted.
- A bad line is skipped, and counted on the screen. Identical bad lines count once.
- The selection stays on its fault as the ranking changes.
- The exit code is 0 after q, 130 after Ctrl-C, 2 for a wrong command line, and 1 if the feed or the terminal can't be opened.
