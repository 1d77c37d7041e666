// Makes up a country, with a river down its middle.
import random { Rng }
import ../rules/country { Country }
import ../rules/grid { Place, columns, place_count, rows }

pub fn invent(edit rng: Rng) -> Country {
  var marks = List.filled(place_count, u8('.'))
  sites = pick_sites(edit rng)
  for _ in 0..12 { add_thicket(edit marks, edit rng, sites) }
  add_river(edit marks, edit rng)
  for i, mark in site_marks.bytes { marks[sites[i]] = mark }
  Country(marks.utf8_lossy())
}

const site_marks = "ABCDE1x2y"

// They're near the points of a lattice, so that they keep clear of each other and of the river.
fn pick_sites(edit rng: Rng) -> List<Place> {
  var sites = List<Place>()
  for row in [2, 6, 10] {
    for column in [1, 5, 13, 17] {
      sites.push((row + rng.below(2)) * columns + column + rng.below(2))
    }
  }

  rng.sample(sites, site_marks.size)
}

fn add_thicket(edit marks: List<u8>, edit rng: Rng, sites: [Place]) {
  center = rng.below(place_count)
  mark: u8 = if rng.chance(0.3) { '^' } else { 'T' }
  for place in grid.neighbors(center) + [center] {
    if rng.chance(0.8) and sites.all(site => grid.distance(site, place) > 2) { marks[place] = mark }
  }
}

// It has one bridge, whose ends are cleared.
fn add_river(edit marks: List<u8>, edit rng: Rng) {
  bridge_row = rng.between(2, rows - 3)
  for row in 0..rows {
    crossing = if row == bridge_row { ".==." } else if row % 2 == 1 { "~~~" } else { ".~~" }
    for i, mark in crossing.bytes { marks[row * columns + 8 + i] = mark }
  }
}
