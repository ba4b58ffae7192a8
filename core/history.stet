// What's kept about one tile as stretches are applied to it.
import ./score { Scoring }
import ./summary { Patch }
import ./tile { Key }

pub type History { pub readonly key: Key, pub readonly cells: [i8; tile.area] }

pub fn History.new(key: Key) -> History { History { key, cells: [score.unknown; tile.area] } }

// Applies the next stretch that reached this tile.
pub fn History.apply(edit self, scoring: Scoring, patch: Patch) {
  patch.apply(scoring, edit @cells)
}
