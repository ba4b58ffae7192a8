// The plain way to work out an update, from the first beam forward. The mapper never runs this: it
// works backward with a `Tail`, which score.tests compares with this. proved.stet has its laws.
part of score

pub inline fn Update.of_hit(scoring: Scoring) -> Update {
  Update { add: scoring.hit, low: scoring.lowest, high: scoring.highest }
}

// The update for several misses in a row.
pub inline fn Update.of_misses(scoring: Scoring, count: u8) -> Update {
  Update {
    add: -min(i16(count) * i16(scoring.miss), full_swing),
    low: if count == 0 { unchanged.low } else { scoring.lowest },
    high: if count == 0 { unchanged.high } else { scoring.highest },
  }
}

// Returns the update that has the effect of this one followed by `later`.
pub inline fn Update.then(self, later: Update) -> Update {
  Update {
    add: (@add + later.add).clamp(-full_swing, full_swing),
    low: later.add_and_clamp(@low),
    high: later.add_and_clamp(@high),
  }
}
