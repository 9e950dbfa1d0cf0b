# Reviews

## 2027-01-09, at 17932f2

I ran the built program in a terminal, and tried:
- The trend by 1, 6 and 24 periods against a separate model, on shuffled feeds with gaps and returning installations. It agreed.
- Keys in bursts, under the help and on screens down to 1 by 1, and quitting during a long assessment.
- A feed that's repeated, half written, cut, rotated, replaced, linked or piped, and lines with control characters, wide text and huge numbers.
- 38 function names in 21 listed forms each, nine ways to write a closure, a million reports, and the limits that README.md names.

Two things went wrong only on input that seems too unlikely to count. `auto operator()` and `A::operator void (*)()` are read differently with parameters and without. And a rewrite that keeps both the file's size and its exact time isn't seen until the next change.

Unless a case says otherwise, each version has 100,000 hours in one period, each report is from an installation of its own, and frames are given innermost first.

### Bugs

**1. A widespread new fault in a closure is called known, and the advice is CARRY ON.**
- Input: 100 old reports of `net::Cache::Evict()::'lambda'()::operator()() const`, `net::Cache::Evict`, `Loop::Run`. 100 new ones of `media::Av1::Decode()::'lambda'()::operator()() const`, `media::Av1::Decode`, `Loop::Run`. That's how LLVM writes a lambda.
- Right: NEW, and HOLD. NOTES.md says that a closure goes by the function that it came from, and `Evict` isn't `Decode`. The program does say so if the closure is written `F()::{lambda()#1}::operator()() const` or `F::<lambda_1>::operator()`.
- Seen: CARRY ON, and known (100, rate 10.0, was 10.0). The details say `An old stack is 82% similar. The function that crashed was probably renamed.` It's also known if each stack is the closure alone, with no caller in common.
- Windows' forms give the same wrong answer: `F::__l2::<lambda_1>::operator()`, ``` `F'::`2'::<lambda_1>::operator() ``` and Rust's `F::closure$0`.

**2. One report turns CARRY ON into HOLD for a steady fault, though nothing was renamed.**
- Input: 100 old reports of `Blit Paint Layout Flush Tick Loop`, and 100 new ones of `Paint Layout Flush Tick Loop`, as when `Blit` is inlined. That's CARRY ON, with known `Paint` (100, 10.0, was 10.0). Add one new report with the old stack.
- Right: CARRY ON. Rule 5 in NOTES.md says that a few installations' crashes are never cause to hold a release, and excepts only an inferred rename.
- Seen: `HOLD 1 old fault much worse`, with WORSE `Paint` (100, 10.0, was 0.0) and known `Blit` (1, 0.1, was 10.0).
- It also happens when every function is in both versions. Give each version one report of `Other Timer Worker`, one of `Misc Tick Loop Flush` and one of `Clip Blit`. With the same 100 old reports, and 100 new ones of `Blit Paint Layout Timer Worker`, it's CARRY ON. One new report of `Clip Blit Paint Layout Flush Tick` makes it HOLD.
- README.md does list "WORSE against an old rate of 0" among the limits of renames, but rules 2 and 5 allow just two limits, and this is neither.

**3. The first screen takes minutes if many classes have a method of the same name.**
- Input: test/large.py's million reports over 2 periods, with every fifth function named `module{n % 40}::Task{n}::Run`. The functions are all still different.
- Right: about as long as with the usual names, which took 45 s. README.md warns only of stacks that share a function, and its cure doesn't help, since no `--skip` pattern can say "any class's `Run`". A browser has many such methods.
- Seen: 440 s. The whole feed is assessed again whenever it grows.
- Smaller: give each version N reports, of `F{i} T{i}::Run G{i} Loop` with a different i in every report of the feed. N = 16,000 took 19 s, and 32,000 took 74 s. With `Run{i}` in place of `Run`, 16,000 took 0.3 s.

### For the owner to decide
These may be deliberate, and most are in README.md. I saw each of them, and each could mislead a release manager.

Toward CARRY ON:
- **A new fault under a fixed one's callers.** 100 old of `Flush Paint Tick` and 100 new of `Av1 Paint Tick` are one known fault.
- **One report can lift a HOLD with no rename,** though README.md gives this as a limit of renames. With bug 2's three reports in each version, 100 old of `Clip Blit Paint Layout Flush Tick` and 100 new of `Blit Paint Layout Timer Worker` give HOLD. One new report of `Blit Paint Layout Flush Tick` makes it CARRY ON.
- **Frames that should be generic, but aren't.** 100 old crashes in `Paint` and 100 new in `Av1`, both called by `Loop`, are one known fault if they begin with `libc.so.6(+0x42520) [0x7f]`, as glibc's own backtraces often do. Nor is `Browser Helper (GPU)!abort` skipped, since that library's name has parentheses.
- **A fault that has only just begun.** 250 installations in the last of 28 periods of 100,000 hours have a rate of 0.9 in the window, so there's no HOLD. Their rate in that period is 25.
- **Periods that don't sort.** If `d9` has the new version's hours, 500 crashes in `d10` are left out of the window. The screen does say how many.
- **Bad lines don't hold the advice back.** If all 100 new reports have `"uptime":4.5`, it's CARRY ON and `No crashes have been reported in the new version`, above the count of skipped lines.
- **Reports are lost with no warning** if the feed is rotated twice, or cut and refilled, between two reads. I lost 50 each way. A long assessment, as in bug 3, leaves minutes for that to happen.

Toward HOLD or WAIT:
- **Late usage totals.** A fault is on 100 installations in each version in each of three periods. If the new version's hours have come only for the first, it's WORSE (30.0, was 10.0), and nothing but the trend's dashes shows that hours are missing. README.md doesn't name this.
- **One tester's hour,** 27 periods before the release, makes a steady fault WORSE (10.0, was 0.4), if the same installations keep crashing.
- **Renames.** One report of the old name makes a steady, renamed fault NEW. One of two faults that are renamed under the same callers is WORSE, and so are three that are merged into one function.
- **One old report with no period** gives WAIT in every window, even beside a new fault on 500 installations.

On the screen:
- **A short latest row of the trend looks like a rise.** The same 100 installations in each of 7 periods show 10.0 for `p07`, above 1.7 for `p01 to p06`. NOTES.md's open question bears on this.
- **Hours of ten billion or more are cut off,** as `28,000,000,0…`.
- **A rate of 0.96 is shown as 1.0,** so a NEW fault on 96 installations seems to meet the rule for HOLD, beside CARRY ON.
- **A false bad line.** If a feed that ends in half a line is replaced by a longer copy of itself, as rsync does it, every report is counted, but `Skipped 1 bad line` stays up.
