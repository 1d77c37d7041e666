// The whole day at once, as a railway's graph. Time runs to the right, and places run from west at
// the top to east at the bottom. Each ride is a line, which arcs back wherever it takes a tunnel.
import browser
import gpu
import graphics as g
import shading { Camera2d, Rgb, Vec2, abs, fract, gray, rgb, smoothstep, vec2, white }
import ../rules/day { last_tick }
import ../rules/inquiry { Ghost }
import ../rules/stops { Stop, place_of, tick_of }
import ../rules/timetable { Booking, is_passage }
import ./colors
import ./ghosts
import ./layout { center_of, map_size }
import ./lights { Glow }
import ./sky { Sky }
import ./strands { Strand }
import ./traffic { Traffic }

// The chart's units are about as large as the map's, so that it can share the map's brushes.
const pixels_per_unit = 50

pub type Chart { size: Vec2, lines: gpu.Buffer<Strand> }

pub fn Chart.new(traffic: Traffic, pixels: Vec2) -> Chart {
  size = pixels / pixels_per_unit
  var lines = List<Strand>()
  for passage in traffic.passages {
    lines.push(step_line(passage.entering, passage.leaving, passage.color.with_alpha(0.2), size))
  }

  for trip in traffic.trips {
    for (from, to) in trip.booking.steps() {
      if not is_passage(from, to) {
        lines.push(step_line(from, to, trip.color.with_alpha(0.75), size))
      }
    }
  }

  Chart { size, lines: gpu.Buffer.of(lines) }
}

fn plot(time: F32, east: F32, size: Vec2) -> Vec2 {
  vec2(time / F32(last_tick), (east + 0.5) / (map_size.x + 1)) * size
}

fn plot_stop(stop: Stop, size: Vec2) -> Vec2 {
  plot(F32(tick_of(stop)), center_of(place_of(stop)).x, size)
}

fn step_line(from: Stop, to: Stop, color: shading.Rgba, size: Vec2) -> Strand {
  (start, end) = (plot_stop(from, size), plot_stop(to, size))
  outward = shading.sign(start.y + end.y - size.y)
  bow = if is_passage(from, to) { vec2(0, outward * size.y * 0.1) } else { Vec2.zero() }
  Strand { from: start, to: end, color, width: 0.02, bow }
}

// `booking_index` is that of the ride to pick out.
pub fn Chart.draw(
  self,
  canvas: HTMLCanvasElement,
  traffic: Traffic,
  time: F32,
  booking_index: Size?,
  ghost: Ghost?,
) {
  frame = g.Frame.new(canvas)
  pixel_size = @size.y / F32(frame.height)
  now = plot(time, 0, @size).x
  needle = Strand { from: vec2(now, 0), to: vec2(now, @size.y), color: white.opaque(), width: 0.04 }
  riders = traffic.acorns(time).filter(acorn => acorn.wagon > 0)

  frame.render_to_screen(shading.black, (edit pass) => {
    pass.camera = Camera2d { top_left: Vec2.zero(), size: @size }
    pass.fill(pixel => paper(pixel.uv.x * 24))
    strands.draw_kept(edit pass, @lines, pixel_size)
    if booking_index is some(index) {
      @pick_out(edit pass, traffic.trips[index].booking, white, pixel_size)
    }

    if ghost is some(one) {
      @pick_out(edit pass, one.booking, colors.ghost, pixel_size)
      red = @bold_lines(one.clashes(), colors.clash)
      strands.draw(
        edit pass,
        red + ghosts.crosses(red.map(line => line.point(0.5)), 0.06),
        pixel_size,
      )
    }

    strands.draw(edit pass, [needle], pixel_size)
    lights.draw_rings(edit pass, riders.map(acorn => Glow {
      at: plot(time, acorn.at.x, @size),
      radius: 0.04,
      color: acorn.color,
    }))
  })
}

// Dims all the other rides.
fn Chart.pick_out(self, edit pass: g.RenderPass, booking: Booking, color: Rgb, pixel_size: F32) {
  pass.fill_with_alpha(:alpha, pixel => paper(pixel.uv.x * 24).with_alpha(0.88))
  strands.draw(edit pass, @bold_lines(booking.steps(), color), pixel_size)
}

fn Chart.bold_lines(self, steps: [(Stop, Stop)], color: Rgb) -> List<Strand> {
  steps.map(((from, to)) => Strand { ..step_line(from, to, color.opaque(), @size), width: 0.04 })
}

// The background is tinted by the sky, and ruled at each hour.
fn paper(hour: F32) -> Rgb {
  rule = smoothstep(0.47, 0.5, abs(fract(hour) - 0.5))
  Sky(hour).light * rgb(0.018, 0.026, 0.045) + gray(rule * 0.015)
}
