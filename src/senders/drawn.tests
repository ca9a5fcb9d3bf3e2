// The tests in this folder say who waits and who loses packets, for drawn senders on drawn lines.
// They go by what a caller would notice, and use none of the scheduler's own terms. Several of them
// draw from these ranges.

pub type Kbit = Int where 32 <= it <= 4000
pub type SlowKbit = Int where 1 <= it <= 4000
pub type SmallCost = Int where 60 <= it <= 300
pub type FullPackets = Int where 5 <= it <= 300
pub type StandingQueue = Int where 20 <= it <= 100
pub type FewDownloads = Int where 0 <= it <= 5
pub type PercentOfShare = Int where 1 <= it <= 50
pub type PercentSpare = Int where 0 <= it <= 90
