// Parcels are stacked on the west of a station before they're sent, and on its east once delivered.
import shading { Vec2, vec2 }
import ../rules/grid { Place }
import ./layout { center_of }

pub table Side | east: F32 {
  outgoing     | -1.2
  incoming     | 1.2
}

// A parcel at a village. Those of lower `rank` go underneath.
pub data Item { place: Place, rank: Int }

// Returns where each item lies.
pub fn stack(items: [Item], side: Side) -> List<Vec2> {
  List.filled_by(items.size, i => {
    item = items[i]
    pile = items.filter(other => other.place == item.place)
    below = pile.count(other => other.rank < item.rank) + items[..i].count(other => other == item)
    center_of(item.place) + vec2(side.east, -0.42) + in_pyramid(below, pile.size)
  })
}

fn in_pyramid(position: Int, count: Int) -> Vec2 {
  var base = 1
  while base * (base + 1) / 2 < count { base += 1 }

  var row = 0, along = position
  while along >= base - row {
    along -= base - row
    row += 1
  }

  spacing = min(F32(0.18), 1.25 / F32(base))
  vec2(F32(along) - F32(base - row - 1) / 2, F32(row) * -0.8) * spacing
}
