// What the player has built. Other modules can only change a Plan through these methods.
import json { Json }
import ./country { Country }
import ./grid { Place }
import ./network { Hours, Network, Track, Tunnel }

// How many pieces of track there are to lay, and how many hours to share among the tunnels.
pub data Budget { rail: Size, hours: Hours }

pub type Laying = laid | already_there | blocked | out_of_rail

pub type Plan {
  pub readonly country: Country,
  pub readonly budget: Budget,
  pub readonly tracks: List<Track> = [],
  pub readonly hours: List<Hours>,
}
  claim @hours.size == @country.bores.size
  claim @tracks.size <= @budget.rail and @hours.sum() <= @budget.hours
  claim every track in @tracks { can_carry(@country, track) }
  // The pieces are kept in order, so that nothing can depend on when each was laid.
  claim every j in 0..@tracks.size {
    every i in 0..j { @tracks[i] < @tracks[j] }
  }

fn can_carry(country: Country, track: Track) -> Bool {
  grid.distance(track.low, track.high) == 1
    and country.is_open(track.low)
    and country.is_open(track.high)
}

pub fn Plan.new(country: Country, budget: Budget) -> Plan {
  Plan { country, budget, hours: List.filled(country.bores.size, Hours(0)) }
}

pub fn Plan.rail_left(self) -> Int { @budget.rail - @tracks.size }

pub fn Plan.hours_left(self) -> Int { @budget.hours - @hours.sum() }

pub fn Plan.lay(edit self, track: Track) -> ignorable Laying {
  claim if result is not :laid { identical(self, old self) }
  claim if result is :laid { is_permutation(@tracks, old @tracks + [track]) }

  if @tracks.has(track) { return :already_there }
  if not can_carry(@country, track) { return :blocked }
  if @rail_left() == 0 { return :out_of_rail }
  @tracks.insert(@tracks.partition_point(other => other < track), track)
  :laid
}

pub fn Plan.lift(edit self, track: Track) { @tracks.retain(other => other != track) }

// Gives a tunnel the hours that are wanted, or as many as the other tunnels leave it.
pub fn Plan.set_hours(edit self, bore: Size, wanted: Hours) {
  require bore < @hours.size
  claim @hours[bore] == min(wanted, old @hours[bore] + old @hours_left())

  @hours[bore] = min(wanted, @hours[bore] + @hours_left())
}

// A plan's tracks and hours alone, for saving it or for a puzzle to begin from.
pub data Sketch { tracks: List<Track> = [], hours: List<Hours> = [] }
pub Sketch is Json

pub fn Plan.sketch(self) -> Sketch { Sketch { tracks: @tracks, hours: @hours } }

// Begins afresh, and builds as much of the sketch as the land and the budget allow.
pub fn Plan.rebuilt(self, sketch: Sketch) -> Plan {
  var plan = Plan(@country, @budget)
  for track in sketch.tracks { plan.lay(track) }
  for bore, hours in sketch.hours {
    if bore < plan.hours.size { plan.set_hours(bore, hours) }
  }

  plan
}

pub fn Plan.network(self) -> Network {
  bores = @country.bores
  Network {
    stations: @country.villages.map(village => village.place),
    tracks: @tracks,
    tunnels: List.filled_by(bores.size, i => Tunnel {
      mouth: bores[i].mouth,
      exit: bores[i].exit,
      hours: @hours[i],
    }),
  }
}
