// All that an open question adds to the map. It's drawn in three of the scene's layers.
import gpu
import graphics as g
import ../rules/grid { Place }
import ../rules/inquiry { Ghost, Inquiry }
import ./acorn { Acorn }
import ./ghosts
import ./lights { Glow }
import ./paint { Brush }
import ./strands { Strand }
import ./threads
import ./traffic { Traffic }

// `halos` are drawn with the scene's rings, and `lines` with its threads. They're the ghost's own
// threads, and then its route.
pub type Marks {
  pub readonly halos: List<Glow> = [],
  pub readonly lines: List<Strand> = [],
  top: TopLayer = :nothing,
}

// What's drawn over the acorns.
type TopLayer =
  | nothing
  | ghost(crosses: List<Strand>, selves: List<Acorn>)
  | gap(in_reach: List<Place>, destination: Place)

// An acorn that's on time has none, since it's picked out as any that's followed is.
pub fn Marks.new(answer: Inquiry?, traffic: Traffic, time: F32) -> Marks {
  asked = answer else return Marks {}
  match asked.finding {
    :fully_booked(ghost) | :late(ghost) => of_ghost(ghost, traffic, time)
    :no_way(places) => Marks { top: :gap(places, asked.parcel.to) }
    :on_time(_) => Marks {}
  }
}

fn of_ghost(ghost: Ghost, traffic: Traffic, time: F32) -> Marks {
  selves = ghosts.selves(ghost, traffic, time)
  Marks {
    halos: lights.halos(selves),
    lines: threads.picked_out(selves) + ghosts.route(ghost, traffic.railway),
    top: :ghost(ghosts.crosses(ghosts.clash_spots(ghost, traffic.railway), 0.15), selves),
  }
}

pub fn Marks.draw_top_layer(self, edit pass: g.RenderPass, pixel_size: F32) {
  match @top {
    :nothing => {}
    :ghost(crosses, selves) => {
      strands.draw(edit pass, crosses, pixel_size)
      draw_ghosts(edit pass, selves, pixel_size)
    }
    :gap(in_reach, destination) => lights.draw_gap(edit pass, in_reach, destination)
  }
}

fn draw_ghosts(edit pass: g.RenderPass, selves: [Acorn], pixel_size: F32) {
  brush = Brush { softness: pixel_size }
  pass.draw_quads(
    gpu.Buffer.of(selves),
    :premultiplied,
    one => one.quad(),
    (pixel, one) => one.ghost_color_at(brush, pixel.position_2d()),
  )
}
