# Short queues on slow lines

A UDP relay for pairs of callers who share a slow line. SPEC.md says what it's for.
