# Notes

## Open questions
- **Where do the reports come from?** The spec doesn't say. They come from one file of JSON lines that another program appends to.
- **What are "enough use", "sufficiently similar", "widespread" and "repeated failures at startup"?** The spec gives no numbers. Ours are judgments, and haven't been tuned on a real browser's crashes.
- **Should both versions be measured over the same stretch of time?** An installation counts once while its hours keep adding up, so months of the old version beside hours of the new make the old one look better than it is. The program compares whatever the feed holds.

## Rules that must always hold
1. One installation counts once toward a fault's reach, however often it crashes, and by however many of the fault's stacks.
2. A fault is called new only when no sufficiently similar stack exists in the older version. Generic frames and renamed functions don't make an old fault new.
3. No comparison is offered until both versions have enough recorded use.
4. Faults are ranked by installations affected for the amount of use, and never by how many reports they sent.
5. A few installations can't get a release held, however often they crash. If they keep failing at startup, that's called out separately.
6. No report is lost or counted twice. If part of the feed can't be read, the screen says so.
