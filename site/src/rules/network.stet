// A railway, and the steps that it lets a parcel take.
import json { Json }
import ./day { last_tick, ticks_per_hour }
import ./grid { Place }
import ./stops { Atlas, Stop, place_of, stop_at, stop_count, tick_of }

// A piece of track has a line in each direction, and takes one tick to run along.
pub data Track { low: Place, high: Place } where low < high
pub Track is Json
pub Track is Ordered

pub fn Track.between(a: Place, b: Place) -> Track { Track { low: min(a, b), high: max(a, b) } }

pub fn tracks_through(places: [Place]) -> List<Track> {
  List.filled_by(max(places.size - 1, 0), i => Track.between(places[i], places[i + 1]))
}

pub fn Track.touches(self, place: Place) -> Bool { @low == place or @high == place }

// How long before going in a parcel comes out. A tunnel that's set to 0 is shut.
pub type Hours = Int where 0 <= it <= 24

pub data Tunnel { mouth: Place, exit: Place, hours: Hours } where mouth != exit

pub data Network { stations: List<Place>, tracks: List<Track>, tunnels: List<Tunnel> }
  where are_apart(tunnels)

// No two tunnels share a mouth or an exit.
fn are_apart(tunnels: [Tunnel]) -> Bool {
  tunnels.all(a => tunnels.all(b => a == b or (a.mouth != b.mouth and a.exit != b.exit)))
}

// A parcel can wait at a station, run along a track, or go back through a tunnel.
pub spec fn Network.allows(self, from: Stop, to: Stop) -> Bool {
  (here, there) = (place_of(from), place_of(to))
  waits = here == there and @stations.has(here)
  runs = any track in @tracks {
    track.low == min(here, there) and track.high == max(here, there)
  }

  (tick_of(to) == tick_of(from) + 1 and (waits or runs))
    or any tunnel in @tunnels { tunnel.carries(from, to) }
}

pub spec fn Tunnel.carries(self, from: Stop, to: Stop) -> Bool {
  @hours > 0
    and place_of(from) == @mouth
    and place_of(to) == @exit
    and tick_of(from) == tick_of(to) + @hours * ticks_per_hour
}

// A step that can be taken at any time of day, and moves the clock by `ticks`.
data Link { from: Place, to: Place, ticks: Int }

spec fn Link.joins(self, from: Stop, to: Stop) -> Bool {
  place_of(from) == @from and place_of(to) == @to and tick_of(to) == tick_of(from) + @ticks
}

// The order of the links breaks ties between rides, as README.md sets out. Waits come first, so
// that a parcel that's held up stays at a station and doesn't shunt about.
fn Network.links(self) -> List<Link> {
  claim every from: Stop {
    every to: Stop {
      @allows(from, to) == any link in result { link.joins(from, to) }
    }
  }

  waits = @stations.map(place => Link { from: place, to: place, ticks: 1 })
  up_lines = @tracks.map(track => Link { from: track.low, to: track.high, ticks: 1 })
  down_lines = @tracks.map(track => Link { from: track.high, to: track.low, ticks: 1 })
  passages = @tunnels.filter(tunnel => tunnel.hours > 0).map(tunnel => Link {
    from: tunnel.mouth,
    to: tunnel.exit,
    ticks: -tunnel.hours * ticks_per_hour,
  })

  waits + up_lines + down_lines + passages
}

// Lays the network out over the whole day. No step leads out of the day, at either end.
pub fn Network.atlas(self) -> Atlas {
  claim every from: Stop {
    every to: Stop { result[from].has(to) == @allows(from, to) }
  }

  links = @links()
  var atlas: Atlas = List.filled(stop_count, List<Stop>())
  for i, link in links {
    invariant every from: Stop {
      every to: Stop {
        atlas[from].has(to) == any done in links[..i] { done.joins(from, to) }
      }
    }

    add_all_day(edit atlas, link)
  }

  atlas
}

fn add_all_day(edit atlas: Atlas, link: Link) {
  claim every from: Stop {
    every to: Stop {
      atlas[from].has(to) == ((old atlas)[from].has(to) or link.joins(from, to))
    }
  }

  for tick in 0..last_tick + 1 {
    invariant every from: Stop {
      every to: Stop {
        is_added = link.joins(from, to) and tick_of(from) < tick
        atlas[from].has(to) == ((old atlas)[from].has(to) or is_added)
      }
    }

    if 0 <= tick + link.ticks <= last_tick {
      atlas[stop_at(link.from, tick)].push(stop_at(link.to, tick + link.ticks))
    }
  }
}
