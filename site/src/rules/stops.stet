// A stop is a place at a moment. Stops are numbered, so that a search can keep its notes in lists.
import ./day { Tick, last_tick }
import ./grid { Place, place_count }

pub const stop_count = place_count * (last_tick + 1)

pub type Stop = Int where 0 <= it < stop_count

pub fn stop_at(place: Place, tick: Tick) -> Stop {
  claim place_of(result) == place and tick_of(result) == tick

  tick * place_count + place
}

pub fn place_of(stop: Stop) -> Place { stop % place_count }

pub fn tick_of(stop: Stop) -> Tick { stop / place_count }

// The map of places and moments. It lists, for each stop, the stops that are one step on from it.
pub type Atlas = List<List<Stop>> where it.size == stop_count
