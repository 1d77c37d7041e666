// What the player has built. Other modules can only change a Plan through these methods.
import json { Json }
import ./country { Country }
import ./grid { Place }
import ./network { Hours, Network, Track, Tunnel }
import ./stops { Stop, place_of, tick_of }

// How many pieces of track there are to lay, and how many hours to share among the tunnels.
pub data Budget { rail: Size, hours: Hours }

pub type Laying = laid | already_there | blocked | out_of_rail

pub type Plan {
  pub readonly country: Country,
  pub readonly budget: Budget,
  pub readonly tracks: List<Track> = [],
  pub readonly hours: List<Hours>,
}
  claim @hours.size == @country.bores.size
  claim @tracks.size <= @budget.rail and @hours.sum() <= @budget.hours
  claim every track in @tracks { is_buildable(@country, track) }
  // The pieces are kept in order, so that nothing can depend on when each was laid.
  claim every j in 0..@tracks.size {
    every i in 0..j { @tracks[i] < @tracks[j] }
  }

// A piece joins two neighbors, and neither end is in a wood, on rock, in water or under a building.
pub spec fn is_buildable(country: Country, track: Track) -> Bool {
  grid.are_neighbors(track.low, track.high)
    and country.land[track.low] is not :wood | :rock | :water | :plot
    and country.land[track.high] is not :wood | :rock | :water | :plot
}

fn can_carry(country: Country, track: Track) -> Bool {
  grid.distance(track.low, track.high) == 1
    and country.is_open(track.low)
    and country.is_open(track.high)
}

pub fn Plan.new(country: Country, budget: Budget) -> Plan {
  claim identical(result.country, country) and result.budget == budget
  claim result.tracks.is_empty() and every hours in result.hours { hours == 0 }

  Plan { country, budget, hours: List.filled(country.bores.size, Hours(0)) }
}

pub fn Plan.rail_left(self) -> Int { @budget.rail - @tracks.size }

pub fn Plan.hours_left(self) -> Int { @budget.hours - @hours.sum() }

pub fn Plan.lay(edit self, track: Track) -> ignorable Laying {
  claim result
    == if old @tracks.has(track) {
      Laying.already_there
    } else if not is_buildable(@country, track) {
      :blocked
    } else if old @tracks.size == @budget.rail {
      :out_of_rail
    } else {
      :laid
    }

  claim identical(self, Plan { ..old self, tracks: @tracks })
  claim if result is not :laid { identical(self, old self) }
  claim if result is :laid { is_permutation(@tracks, old @tracks + [track]) }

  if @tracks.has(track) { return :already_there }
  if not can_carry(@country, track) { return :blocked }
  if @rail_left() == 0 { return :out_of_rail }
  @tracks.insert(@tracks.partition_point(other => other < track), track)
  :laid
}

pub fn Plan.lift(edit self, track: Track) {
  claim identical(self, Plan { ..old self, tracks: @tracks })
  claim every other: Track {
    @tracks.has(other) == (old @tracks.has(other) and other != track)
  }

  @tracks.retain(other => other != track)
}

// Gives a tunnel the hours that are wanted, or as many as the other tunnels leave it.
pub fn Plan.set_hours(edit self, bore: Size, wanted: Hours) {
  require bore < @hours.size
  claim @hours[bore] == min(wanted, old @hours[bore] + @budget.hours - old @hours.sum())
  claim identical(self, Plan { ..old self, hours: @hours })
  claim every other, hours in old @hours { other == bore or @hours[other] == hours }

  @hours[bore] = min(wanted, @hours[bore] + @hours_left())
}

// A plan's tracks and hours alone, for saving it or for a puzzle to begin from.
pub data Sketch { tracks: List<Track> = [], hours: List<Hours> = [] }
pub Sketch is Json

pub fn Plan.sketch(self) -> Sketch { Sketch { tracks: @tracks, hours: @hours } }

// Begins afresh, and builds as much of the sketch as the land and the budget allow.
pub fn Plan.rebuilt(self, sketch: Sketch) -> Plan {
  claim identical(result.country, @country) and result.budget == @budget
  claim every track in result.tracks { sketch.tracks.has(track) }

  // A piece is left out only if the land won't take it, or the rail has run out.
  claim every track in sketch.tracks {
    result.tracks.has(track)
      or not is_buildable(@country, track)
      or (result.tracks.size == @budget.rail and sketch.tracks.size > @budget.rail)
  }

  // A dial is short only by what the dials before it have used up.
  claim every bore, hours in result.hours {
    hours == min(sketch.hours.get(bore) else 0, @budget.hours - result.hours[..bore].sum())
  }

  var plan = Plan(@country, @budget)
  for i, track in sketch.tracks {
    invariant plan.tracks.size <= i

    plan.lay(track)
  }

  for bore, hours in sketch.hours {
    invariant every later in bore..plan.hours.size { plan.hours[later] == 0 }
    invariant every done in 0..min(bore, plan.hours.size) {
      plan.hours[done] == min(sketch.hours[done], @budget.hours - plan.hours[..done].sum())
    }

    if bore < plan.hours.size { plan.set_hours(bore, hours) }
  }

  plan
}

// Saved work and each step of undo are sketches. Each gives back the very board that it was made
// from, whatever is on the board by then.
pub proof fn sketches_come_back(sketched: Plan, present: Plan) {
  require identical(sketched.country, present.country) and sketched.budget == present.budget
  claim identical(present.rebuilt(sketched.sketch()), sketched)

  spec again = present.rebuilt(sketched.sketch())
  same_members_sorted(again.tracks, sketched.tracks, (a, b) => a < b)
  prove every count in 0..=sketched.hours.size { again.hours[..count] == sketched.hours[..count] }
}

// The steps that the board offers: a quarter of an hour at a village or along a piece that's laid,
// or back through a tunnel by the hours on its own dial.
pub spec fn Plan.allows(self, from: Stop, to: Stop) -> Bool {
  (here, there, ticks) = (place_of(from), place_of(to), tick_of(to) - tick_of(from))
  waits = here == there and any village in @country.villages { village.place == here }
  runs = any track in @tracks {
    (track.low == here and track.high == there) or (track.high == here and track.low == there)
  }

  goes_back = any i, bore in @country.bores {
    bore.mouth == here and bore.exit == there and @hours[i] > 0 and ticks == -4 * @hours[i]
  }

  (ticks == 1 and (waits or runs)) or goes_back
}

pub fn Plan.network(self) -> Network {
  claim never panics
  claim every from: Stop {
    every to: Stop { result.allows(from, to) == @allows(from, to) }
  }

  // The signs and colors of the tunnels go by their positions.
  claim result.tunnels.size == @country.bores.size
  claim every i, tunnel in result.tunnels {
    bore = @country.bores[i]
    tunnel.mouth == bore.mouth and tunnel.exit == bore.exit and tunnel.hours == @hours[i]
  }

  bores = @country.bores
  Network {
    stations: @country.villages.map(village => village.place),
    tracks: @tracks,
    tunnels: List.filled_by(bores.size, i => Tunnel {
      mouth: bores[i].mouth,
      exit: bores[i].exit,
      hours: @hours[i],
    }),
  }
}
