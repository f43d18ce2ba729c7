// How far a standing list has got, in terms that still make sense after a restart.

// Each accepted detection is counted in one of these:
// - `earlier`: those from before the broker started. They're in no feed.
// - `position`: those in this run's feed.
// - `lost`: those whose ids were saved after the save had been given up on, so that they never
//   reached the feed.
pub data Progress { earlier: Int, position: Int = 0, lost: Int = 0 }

pub fn Progress.total(self) -> Int { @earlier + @position + @lost }

pub fn Progress.covers(self, other: Progress) -> Bool {
  @earlier == other.earlier and @position >= other.position and @lost >= other.lost
}

// Moves past the detections that can never be checked, given the progress of the feed itself. The
// total grows by their number.
pub fn Progress.skip_lost(self, feed: Progress) -> Progress {
  Progress { ..feed, position: if @earlier == feed.earlier { @position } else { 0 } }
}

expect Progress { earlier: 0, position: 5, lost: 1 }.skip_lost(Progress { earlier: 9, position: 2 })
  == Progress { earlier: 9 }

expect Progress { earlier: 9, position: 1 }.skip_lost(Progress { earlier: 9, position: 2, lost: 3 })
  == Progress { earlier: 9, position: 1, lost: 3 }
