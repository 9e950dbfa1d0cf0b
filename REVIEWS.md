# Reviews

## 2027-01-09, at 17932f2

I ran the built program in a terminal, and tried:
- The trend by 1, 6 and 24 periods against a separate model, on shuffled feeds with gaps and returning installations. It agreed.
- Keys in bursts, under the help and on screens down to 1 by 1, and quitting during a long assessment.
- A feed that's repeated, half written, cut, rotated, replaced, linked or piped, and lines with control characters, wide text and huge numbers.
- 38 function names in 21 listed forms each, nine ways to write a closure, a million reports, and the limits that README.md names.

Two things went wrong only on input that seems too unlikely to count. `auto operator()` and `A::operator void (*)()` are read differently with parameters and without. And a rewrite that keeps both the file's size and its exact time isn't seen until the next change.

Unless a case says otherwise, each version has 100,000 hours in one period, each report is from an installation of its own, and frames are given innermost first.

### Bugs

**1. A widespread new fault in a closure is called known, and the advice is CARRY ON.**
- Input: 100 old reports of `net::Cache::Evict()::'lambda'()::operator()() const`, `net::Cache::Evict`, `Loop::Run`. 100 new ones of `media::Av1::Decode()::'lambda'()::operator()() const`, `media::Av1::Decode`, `Loop::Run`. That's how LLVM writes a lambda.
- Right: NEW, and HOLD. NOTES.md says that a closure goes by the function that it came from, and `Evict` isn't `Decode`. The program does say so if the closure is written `F()::{lambda()#1}::operator()() const` or `F::<lambda_1>::operator()`.
- Seen: CARRY ON, and known (100, rate 10.0, was 10.0). The details say `An old stack is 82% similar. The function that crashed was probably renamed.` It's also known if each stack is the closure alone, with no caller in common.
- Windows' forms give the same wrong answer: `F::__l2::<lambda_1>::operator()`, ``` `F'::`2'::<lambda_1>::operator() ``` and Rust's `F::closure$0`.

**2. One report turns CARRY ON into HOLD for a steady fault, though nothing was renamed.**
- Input: 100 old reports of `Blit Paint Layout Flush Tick Loop`, and 100 new ones of `Paint Layout Flush Tick Loop`, as when `Blit` is inlined. That's CARRY ON, with known `Paint` (100, 10.0, was 10.0). Add one new report with the old stack.
- Right: CARRY ON. Rule 5 in NOTES.md says that a few installations' crashes are never cause to hold a release, and excepts only an inferred rename.
- Seen: `HOLD 1 old fault much worse`, with WORSE `Paint` (100, 10.0, was 0.0) and known `Blit` (1, 0.1, was 10.0).
- It also happens when every function is in both versions. Give each version one report of `Other Timer Worker`, one of `Misc Tick Loop Flush` and one of `Clip Blit`. With the same 100 old reports, and 100 new ones of `Blit Paint Layout Timer Worker`, it's CARRY ON. One new report of `Clip Blit Paint Layout Flush Tick` makes it HOLD.
- README.md does list "WORSE against an old rate of 0" among the limits of renames, but rules 2 and 5 allow just two limits, and this is neither.

**3. The first screen takes minutes if many classes have a method of the same name.**
- Input: test/large.py's million reports over 2 periods, with every fifth function named `module{n % 40}::Task{n}::Run`. The functions are all still different.
- Right: about as long as with the usual names, which took 45 s. README.md warns only of stacks that share a function, and its cure doesn't help, since no `--skip` pattern can say "any class's `Run`". A browser has many such methods.
- Seen: 440 s. The whole feed is assessed again whenever it grows.
- Smaller: give each version N reports, of `F{i} T{i}::Run G{i} Loop` with a different i in every report of the feed. N = 16,000 took 19 s, and 32,000 took 74 s. With `Run{i}` in place of `Run`, 16,000 took 0.3 s.

### For the owner to decide
These may be deliberate, and most are in README.md. I saw each of them, and each could mislead a release manager.

Toward CARRY ON:
- **A new fault under a fixed one's callers.** 100 old of `Flush Paint Tick` and 100 new of `Av1 Paint Tick` are one known fault.
- **One report can lift a HOLD with no rename,** though README.md gives this as a limit of renames. With bug 2's three reports in each version, 100 old of `Clip Blit Paint Layout Flush Tick` and 100 new of `Blit Paint Layout Timer Worker` give HOLD. One new report of `Blit Paint Layout Flush Tick` makes it CARRY ON.
- **Frames that should be generic, but aren't.** 100 old crashes in `Paint` and 100 new in `Av1`, both called by `Loop`, are one known fault if they begin with `libc.so.6(+0x42520) [0x7f]`, as glibc's own backtraces often do. Nor is `Browser Helper (GPU)!abort` skipped, since that library's name has parentheses.
- **A fault that has only just begun.** 250 installations in the last of 28 periods of 100,000 hours have a rate of 0.9 in the window, so there's no HOLD. Their rate in that period is 25.
- **Periods that don't sort.** If `d9` has the new version's hours, 500 crashes in `d10` are left out of the window. The screen does say how many.
- **Bad lines don't hold the advice back.** If all 100 new reports have `"uptime":4.5`, it's CARRY ON and `No crashes have been reported in the new version`, above the count of skipped lines.
- **Reports are lost with no warning** if the feed is rotated twice, or cut and refilled, between two reads. I lost 50 each way. A long assessment, as in bug 3, leaves minutes for that to happen.

Toward HOLD or WAIT:
- **Late usage totals.** A fault is on 100 installations in each version in each of three periods. If the new version's hours have come only for the first, it's WORSE (30.0, was 10.0), and nothing but the trend's dashes shows that hours are missing. README.md doesn't name this.
- **One tester's hour,** 27 periods before the release, makes a steady fault WORSE (10.0, was 0.4), if the same installations keep crashing.
- **Renames.** One report of the old name makes a steady, renamed fault NEW. One of two faults that are renamed under the same callers is WORSE, and so are three that are merged into one function.
- **One old report with no period** gives WAIT in every window, even beside a new fault on 500 installations.

On the screen:
- **A short latest row of the trend looks like a rise.** The same 100 installations in each of 7 periods show 10.0 for `p07`, above 1.7 for `p01 to p06`. NOTES.md's open question bears on this.
- **Hours of ten billion or more are cut off,** as `28,000,000,0…`.
- **A rate of 0.96 is shown as 1.0,** so a NEW fault on 96 installations seems to meet the rule for HOLD, beside CARRY ON.
- **A false bad line.** If a feed that ends in half a line is replaced by a longer copy of itself, as rsync does it, every report is counted, but `Skipped 1 bad line` stays up.

## 2027-01-09, second review, at c8b8f26

The code is as it was in the review above, so its bugs stand. I ran the built program in a terminal, and tried what that one didn't:
- README.md's forms of frame in combination: 38 names, each written in 2,096 ways. Each name was one fault.
- 70 random pairs of versions with the same faults at the same rates, with even and uneven hours, and with namespaces renamed.
- Frames in unlisted forms, compilers' pieces, recursion, a rename in a window, and a restart after a rotation.
- JSON with extra fields, a byte order mark and CRLF, wrong command lines, signals, a closed terminal, and scrolling while the ranking changes.
- 100,000 periods, 200,000 faults, a fault of 100,000 stacks, 200,000 frames in a report, and a million bad lines. Each took about 2 s or less, and I saw no panic.

As above, unless a case says otherwise, each version has 100,000 hours in one period, each report is from an installation of its own, and frames are given innermost first.

### Bugs

**4. A frame that has an address before its function is thrown away, so a widespread new fault gives CARRY ON.**
- Input: 100 old reports of `Evict Trim Sweep` and 100 new ones of `Av1 Decode Play`, with each frame written as gdb writes it: `0x00007ff6a1b2 in Av1 ()`.
- Right: NEW, and HOLD, as with the plain names, since the stacks share no function. README.md calls only *bare* addresses generic. Of unlisted forms, it warns that a generic frame is kept, and not that a real one is dropped.
- Seen: CARRY ON, with one fault, known `(no usable frames)` (100, rate 10.0, was 10.0). It's the same with `0x00007fff2031 Av1 + 32` and `0x7ff6a1c4 Av1+0x1c`.
- If some frames have no address, nothing shows that any were lost. `0x00007ff6a1b2 in Evict ()`, `Loop` in the old version and `0x00007ff6a1c4 in Av1 ()`, `Loop` in the new give known `Loop`, and `An old stack is 100% similar.`

**5. A steady fault gives HOLD once it crashes in a piece that the compiler split off its function.**
- Input: 100 old reports of `Paint Tick Loop`, and 100 new ones of `Paint.cold Tick Loop`. Each version also has 50 of another fault, `Blit Clip Paint Tick`.
- Right: known, and CARRY ON, as it is with `Paint [clone .cold]`. NOTES.md says that a piece such as `f.cold` goes by the function that it came from. No function was renamed, and no single report tips it.
- Seen: `HOLD 1 widespread new fault`, with NEW `Paint.cold` (100, 10.0). It's the same with `Paint.cold.1`, `Paint.part.0` and `Paint.llvm.123`.
- Or give the old version just 100 of each of the first two stacks, and the new one 200 of `Paint.cold Tick Loop`. That's WORSE (200, 20.0, was 10.0), and HOLD. With `[clone .cold]`, it's known (200, 20.0, was 20.0).
- It can hide a fault too. 15 new reports of `Av1 Decode Play` and 15 of `Av1.cold Decode Play`, beside 600 steady ones, are two small faults and CARRY ON.

**6. A fault that ended before the window makes a steady, renamed fault WORSE.**
- Input: the old version has 100,000 hours in each of `p1` and `p2`, and the new one 100,000 in `p2`. The old one has 100 reports of `Flush Paint Tick` in each period, and the new one 100 of `Submit Paint Tick` in `p2`. That's CARRY ON, with known `Submit` (100, 10.0, was 10.0). Add 300 old reports of `Fixed Paint Tick`, all in `p1`.
- Right: still CARRY ON, since nothing in the window has changed. README.md does let the whole feed choose an old rate's stacks. But rule 2 in NOTES.md allows just two limits of renames, and this is neither: only one fault is steady, and only one was renamed.
- Seen: `HOLD 1 old fault much worse`, with WORSE `Submit` (100, 10.0, was 0.0). The details say `The old version had it only before this window.`, though it hit 100 old installations in the window.

### For the owner to decide
These may be deliberate. I saw each of them, and none is in the list above.

Toward CARRY ON, with no warning. In the first three, each version also has a steady fault on 600 installations, so crashes overall don't double:
- **A library in each user's own folder.** 500 new reports of `C:\Users\u{i}\Browser\av1.dll+0x51`, `Decode`, `Play` are 500 faults of one installation each. With one folder for all, it's HOLD. NOTES.md says that the folder is kept, but not what that costs.
- **One new function, reached in many ways.** 450 installations crash in `Av1`, 15 by each of 30 stacks `Av1 Caller{i} Outer{i} Loop`. That's 30 faults, none of them widespread. So is `Pool<T{i}>::Take Decode Play Loop`.
- **Endless recursion.** A new cycle of four functions is four faults, by where the stack ran out. With a million hours in each version, 360 installations show as four rates of 0.9.
- **The old version's hours come late.** A fault is on 100 old and 300 new installations in each of three periods. While the old version's hours have come only for the first, it's known (30.0, was 30.0). Once they're all in, it's HOLD.
- **A restart after a rotation.** A new fault has 100 reports before the rotation and 10 after it, when the period's totals are also sent again, as 110,000. That's HOLD, but after a restart it's CARRY ON, since the hours are whole and the reports aren't. README.md advises rotating, and only NOTES.md mentions the restart.
- **Go's closures** belong with bug 1. `av1.Decode.func1 av1.Decode main.loop` is known from `cache.Evict.func1 cache.Evict main.loop`.

Toward HOLD:
- **Just enough use of the old version.** With 10,000 old hours and 300,000 new, all 10 random pairs of identical versions gave HOLD, for 1 to 5 "widespread new" faults. A steady fault with a rate of 1 has no report in 10,000 hours about a third of the time, and NEW makes no allowance for chance. With 30,000 old hours it was 3 pairs of 10. Of the other 50 pairs, with 100,000 old hours or more, one gave HOLD, for a fault that was WORSE by chance.
- **A function that's renamed along with its caller.** 100 old of `Flush Paint Tick Loop` and 100 new of `Submit Draw Tick Loop` give NEW. So do the three innermost functions of six. Neither rule 2 nor README.md's limits of renames has this.

On the screen:
- **A misspelled version can be hidden.** If 500 new reports say `2.0` for `2`, it's CARRY ON and `No crashes have been reported in the new version`. After six other versions such as `127.0.1`, the line that should name `2.0` is cut off at 80 columns.
- **The warnings go before the advice does.** On 10 rows, as in a split terminal, CARRY ON shows without `Not up to date` or `The feed was cut short`.
