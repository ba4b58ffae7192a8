// What the checks have found in each tile. The work is in three parts:
//
// - changes/rule.stet states what a check finds, for the claims.
// - changes/checks.stet makes the checks as scans are merged.
// - changes/answers.stet answers questions from what they found.
import ./bins { Visit }
import ./clearance { Around, Clearance }
import ./history { History }
import ./journal { Entry }
import ./schedule { Dates, Window }
import ./score { State }
import ./states { States }
import ./stay { Step }
import ./tally { Findings, Tally }
import ./tile { Cell, Key, side }
import ./timeline { Timeline }

part changes/rule, changes/checks, changes/answers, proofs/changes

// One tile's changes, as counted by the checks before `period`.
pub type Changes { pub readonly period: Int, pub readonly tally: Tally = Tally.new() }
  claim every slot in 0..tile.area { @tally.findings(slot).are_in_order(@period) }

// Starts the counts of a tile that's first reached in the given period.
pub fn Changes.new(period: Int) -> Changes {
  claim result.period == period
  claim every slot in 0..tile.area { result.tally.findings(slot) == Findings {} }

  Changes { period }
}

// What the checks look at.
pub data Floor { positions: read Map<Key, Int>, tiles: [History], clearance: Clearance }

pub spec fn Floor.timeline_of(self, key: Key) -> Timeline {
  position = @positions.get(key) else return timeline.unreached
  each = @tiles.get(position) else return timeline.unreached
  each.timeline
}

// Whether no tile has earlier states that are still waiting for their checks.
pub spec fn Floor.is_checked(self) -> Bool { @tiles.all(each => each.timeline.past.is_empty()) }
