// Gathers what the mapper's answers need from its tiles.
part of floormap

// Groups cells into places, given a function that lists one tile's with their numbers of changes.
inline fn Mapper.places_of(
  self,
  cells_in: pure fn(Changes, tile.Key) -> List<(Cell, Int)>,
) -> List<Place> {
  found = parallel.filled_by(@tiles.size, at => cells_in(@changes[at], @tiles[at].key))
  place.group(Map.of_pairs(found.flatten()))
}

// Lists the findings that changed how many of the chosen cells were occupied.
fn Mapper.occupancy_steps(self, chosen: Set<Cell>) -> List<Step> {
  claim every moment: Moment {
    stay.count_at(result, moment) == chosen.keys().count(cell => @is_occupied_at(cell, moment))
  }

  keys = Set.of(chosen.keys().map(tile.key_of)).keys()
  var steps = List<Step>()
  for at, key in keys {
    invariant every moment: Moment {
      stay.count_at(steps, moment) == @occupied_in(keys[..at], chosen.keys(), moment)
    }

    more = @occupancy_steps_in(key, chosen)
    prove every moment: Moment {
      stay.count_at(steps + more, moment) == @occupied_in(keys[..at + 1], chosen.keys(), moment)
    } by {
      one_more_tile(self, keys, at, chosen.keys(), moment)
    }

    steps.append(more)
  }

  prove every cell in chosen.keys() { keys.has(tile.key_of(cell)) }
  steps
}

// The same for one tile.
fn Mapper.occupancy_steps_in(self, key: tile.Key, chosen: Set<Cell>) -> List<Step> {
  claim every moment: Moment {
    stay.count_at(result, moment)
      == chosen.keys().count(cell => tile.key_of(cell) == key and @is_occupied_at(cell, moment))
  }

  position = @positions.get(key) else return []
  @changes[position].steps(@floor(), key, chosen, @dates())
}

fn Mapper.dates(self) -> Dates {
  @times.dates(@latest_time else panic("nothing is found until a scan is merged"))
}

inline fn Mapper.floor(self) -> Floor {
  Floor { positions: @positions, tiles: @tiles, clearance: @settings.clearance }
}
