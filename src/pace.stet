// Decides how far a round reads each of a segment's lanes. That changes the work, but never the
// winners.
import ./answer { Count }
import ./row_scores { ScoredRow }
import ./source { Source }

// The lane that's lowering the unseen bound fastest goes first and takes a long stride. The others
// follow in turn, and take one that's this many times shorter.
const pace_ratio = 64

pub type Pace { lane_count: Size, steepest: Int, stride: Int }

pub fn Pace.new(source: Source, unseen: ScoredRow?, cutoff: ScoredRow?, count: Count) -> Pace {
  needed = match (unseen, cutoff) {
    (some(bound), some(last)) => F64(bound.score - last.score + 1)
    else => F64.infinity()
  }

  Pace {
    lane_count: source.lanes.size,
    steepest: steepest_lane(source, needed),
    stride: max(count, stride_after(source.lane_reads())),
  }
}

pub fn Pace.lane(self, turn: Int) -> Int { (@steepest + turn) % @lane_count }

pub fn Pace.entries(self, turn: Int) -> Int {
  if turn == 0 { @stride } else { @stride.ceil_div(pace_ratio) }
}

// Strides grow quickly while a round's overhead matters more than choosing its lane well.
fn stride_after(reads: Int) -> Int { max(min(3 * reads, 2048), reads / 3) }

// Chooses the lane that could take the most off the unseen bound for each entry that's read. Taking
// off more than is `needed` is no help.
fn steepest_lane(source: Source, needed: F64) -> Int {
  var steepest = 0, best_slope = 0.0
  for at, lane in source.lanes {
    descended = F64(source.ceilings[at] - source.frontiers[at].score)
    var pages = 0
    while lane.milestone(pages) is some(milestone) {
      gain = F64(source.terms[at].weight).abs() * F64(milestone.descent) - descended
      slope = min(gain, needed) / F64(milestone.entries)
      if slope > best_slope { (steepest, best_slope) = (at, slope) }
      if gain >= needed { break }
      pages += 1 + pages / 2
    }
  }

  steepest
}
