# Notes

## Open questions about the spec
- **Do a pair's two directions share one queue?** The spec says "a queue for each pair", so they
  do, and both count against the one line speed. A line with separate speeds up and down isn't
  modeled.
- **How brief is a brief burst?** We take it as whatever a flow sends within one interval (about
  100 ms) of last being clear. It's all kept, however long it takes to drain. The usual CoDel would
  cut such a burst on a slow line.
- **What would a plain queue have been sent?** We assume the same packets at the same times. A
  download that slows down when it loses packets would really have pushed a plain queue harder, so
  the comparison is kind to the plain queue.

## Rules that must always hold
1. My packets reach my partner, and nobody else, in the order that I sent them.
2. Every packet of mine is counted as delivered, dropped or waiting.
3. The relay never sends faster than the line, and never leaves it idle while packets wait.
4. My call goes ahead of a download, and doesn't lose packets because a download filled the memory.
5. Pausing for an instant never earns a heavy flow extra turns.
6. A brief burst that fits in memory loses nothing.
7. A flow that stays backed up loses packets more and more often, until it clears.
