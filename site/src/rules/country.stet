// The land that a railway is built on, which is read from a picture in text.
import ./grid { Place, place_count, row_of }
import ./network { Track }

// A `plot` is the ground behind a village or a portal, where its houses or its hill stand.
pub type Land = meadow | wood | rock | water | bridge | plot

pub data Village { name: Text, place: Place }

// A tunnel whose hours have yet to be set.
pub data Bore { name: Text, mouth: Place, exit: Place }

pub type Country {
  pub readonly land: List<Land>,
  pub readonly villages: List<Village>,
  pub readonly bores: List<Bore>,
  marks: List<u8>,
} where land.size == place_count and marks.size == place_count
  // Each tunnel has ends of its own, which a Network insists on.
  claim every i, one in @bores {
    one.mouth != one.exit and every j, other in @bores {
      i == j or (one.mouth != other.mouth and one.exit != other.exit)
    }
  }

// A village is marked on a map by its initial.
const village_names: List<Text> = ["Ashby", "Birchley", "Cobnut", "Dimmock", "Elmstead", "Fernhill"]

// Each tunnel's name, with the marks of its mouth and its exit.
const bore_marks: List<(Text, u8, u8)> = [
  ("Bygone", '1', 'x'), ("Erstwhile", '2', 'y'), ("Yore", '3', 'z'),
]

table land_marked(mark: u8) -> Land {
  'T'  => :wood
  '^'  => :rock
  '~'  => :water
  '='  => :bridge
  else => :meadow
}

// The picture has a mark for each place, with any white space between them.
pub fn Country.new(picture: Str) -> Country {
  marks = picture.bytes.filter(mark => not mark.is_space())
  var country = Country {
    land: marks.map(land_marked),
    villages: village_names.filter_map(name => Village { name, place: try marks.find(name[0]) }),
    bores: bore_marks.filter_map(((name, mouth, exit)) => Bore {
      name,
      mouth: try marks.find(mouth),
      exit: try marks.find(exit),
    }),
    marks,
  }

  for site in country.sites() {
    for near in grid.neighbors(site) {
      if row_of(near) < row_of(site) { country.land[near] = :plot }
    }
  }

  country
}

// The places of the villages, and of both ends of each tunnel.
pub fn Country.sites(self) -> List<Place> {
  @villages.map(village => village.place)
    + @bores.map(bore => bore.mouth)
    + @bores.map(bore => bore.exit)
}

pub fn Country.is_open(self, place: Place) -> Bool { @land[place] is :meadow | :bridge }

// A shortest chain of open places from one to another, with both ends.
pub fn Country.way(self, from: Place, to: Place) -> List<Place>? {
  grid.way(from, to, (place, _) => @is_open(place))
}

pub fn Country.name_of(self, place: Place) -> Text {
  @villages.first_where(village => village.place == place)?.name else panic("no village is there")
}

pub fn Country.route_name(self, from: Place, to: Place) -> Text {
  "{@name_of(from)} → {@name_of(to)}"
}

// Finds a place by its mark, such as "A", or by its column and row, such as "7,5".
pub fn Country.find(self, word: Str) -> Place {
  (first, some(second)) = word.cut(',') else return @marks.find(word[0]) else panic("no such mark")
  (some(column), some(row)) = (first.to_int(), second.to_int()) else panic("not a column and a row")
  grid.place_at(column, row) else panic("off the map")
}

// The track for routes such as "A 7,5 1; x B", by a shortest way from each place to the next.
pub fn Country.tracks_along(self, routes: Str) -> List<Track> {
  var tracks = List<Track>()
  for route in routes.split(';') {
    corners = route.words().list().map(word => @find(word))
    for i in 1..corners.size {
      tracks += network.tracks_through(@way(corners[i - 1], corners[i]) else panic("no way"))
    }
  }

  tracks
}
