// Draws the route and the combined herds as SVG, with north at the top.
import markup
import ./earth { Position, centre_of }
import ./herds { Herd }
import ./names { Names }
import ./route { Route, km_text }

const width = 1000.0
const margin = 50.0
const legend_height = 50.0

// These can be told apart with any common colour blindness.
const both_colour = "#009e73"
const first_colour = "#0072b2"
const second_colour = "#d55e00"

// Fits positions onto the page. `west` and `north` are its edges, in metres from `centre`.
type Frame { centre: Position, west: F64, north: F64, metres_per_pixel: F64, height: F64 }

fn Frame.new(positions: [Position]) -> Frame {
  centre = centre_of(positions)
  var west = 0.0, east = 0.0, south = 0.0, north = 0.0
  for position in positions {
    offset = centre.offset_to(position)
    (west, east) = (min(west, offset.east), max(east, offset.east))
    (south, north) = (min(south, offset.north), max(north, offset.north))
  }

  // The map is at least 100 m across, so that its scale bar is whole metres.
  span = max(max(east - west, north - south), 100.0)
  metres_per_pixel = span / (width - 2.0 * margin)
  height = (north - south) / metres_per_pixel + 2.0 * margin + legend_height
  Frame { centre, west: (west + east - span) / 2.0, north, metres_per_pixel, height }
}

fn Frame.pixel(self, position: Position) -> (F64, F64) {
  offset = @centre.offset_to(position)
  x = margin + (offset.east - @west) / @metres_per_pixel
  y = margin + (@north - offset.north) / @metres_per_pixel
  (x.round_to(1), y.round_to(1))
}

pub fn route_map(route: Route, herds: [Herd], names: Names) -> Text {
  road = route.waypoints.map(waypoint => waypoint.position)
  frame = Frame(road + herds.flat_map(herd => herd.sightings()).map(sighting => sighting.position))
  points = road.map(position => frame.pixel(position)).map(((x, y)) => "{x},{y}").join(" ")
  var symbols = List<Html>()
  for at, herd in herds { symbols.push(herd_symbol(frame, route, at + 1, herd)) }

  height = frame.height.round()
  svg: Html = """
    <svg xmlns="http://www.w3.org/2000/svg" viewBox="0 0 {width} {height}" font-family="sans-serif" font-size="10">
    <rect width="{width}" height="{height}" fill="#faf6ec"/>
    <polyline points="{points}" fill="none" stroke="#b9a88a" stroke-width="3" stroke-linejoin="round"/>
    {odometer_labels(frame, route)}{symbols}
    <g transform="translate({margin} {height - legend_height / 2.0})" font-size="13">{legend(frame, names)}</g>
    </svg>
    """
  "{svg.xml()}\n"
}

// A dot that grows with the herd, and a line from where each ranger was to where they placed it.
fn herd_symbol(frame: Frame, route: Route, number: Int, herd: Herd) -> Html {
  var lines = List<Html>()
  for at, sighting in herd.sightings() {
    (x1, y1) = frame.pixel(route.position_at(sighting.odometer))
    (x2, y2) = frame.pixel(sighting.position)
    stroke = if at < herd.first.size { first_colour } else { second_colour }
    lines.push("""
      <line x1="{x1}" y1="{y1}" x2="{x2}" y2="{y2}" stroke="{stroke}" opacity="0.6"/>
      """)
  }

  colour = if herd.is_seen_by_both() {
    both_colour
  } else if herd.second.is_empty() {
    first_colour
  } else {
    second_colour
  }

  (x, y) = frame.pixel(herd.position())
  radius = (3.0 + F64(herd.animals()).ln()).round_to(1)
  title = "Herd {number} at km {km_text(herd.odometer())}: {herd.animals()} {herd.species.text()}"
  """
    <g><title>{title}</title>{lines}
    <circle cx="{x}" cy="{y}" r="{radius}" fill="{colour}" fill-opacity="0.85" stroke="white"/>
    <text x="{(x + radius + 1.0).round_to(1)}" y="{y}" dy="3">{number}</text></g>

    """
}

fn odometer_labels(frame: Frame, route: Route) -> List<Html> {
  step = round_length(F64(route.end() - route.start()) / 6.0)
  var labels = List<Html>()
  for odometer in route.start().round_up(step)..=route.end() by step {
    (x, y) = frame.pixel(route.position_at(odometer))
    labels.push("""
      <g transform="translate({x} {y})" fill="#6b5b3e"><rect x="-2.5" y="-2.5" width="5" height="5"/>
      <text y="-7" text-anchor="middle" font-style="italic">km {km_text(odometer)}</text></g>

      """)
  }

  labels
}

fn legend(frame: Frame, names: Names) -> Html {
  length = round_length(150.0 * frame.metres_per_pixel)
  end = width - 2.0 * margin
  start = (end - F64(length) / frame.metres_per_pixel).round_to(1)
  """
    <text><tspan fill="{both_colour}">● seen by both</tspan>
    <tspan dx="16" fill="{first_colour}">● only {names.first}</tspan>
    <tspan dx="16" fill="{second_colour}">● only {names.second}</tspan>
    <tspan dx="16">↑ north</tspan></text>
    <line x1="{start}" x2="{end}" y1="-4" y2="-4" stroke="black" stroke-width="2"/>
    <text x="{start}" dx="-6" text-anchor="end">{km_text(length)} km</text>
    """
}

// The longest of 1, 2, 5, 10, 20, 50 … metres that's within the limit, or else 1.
fn round_length(limit: F64) -> Int {
  var power = 1
  while F64(power * 10) <= limit { power *= 10 }
  if F64(power * 5) <= limit {
    power * 5
  } else if F64(power * 2) <= limit {
    power * 2
  } else {
    power
  }
}
