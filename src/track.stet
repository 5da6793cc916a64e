// Draws the nut's track, up to press time.
import markup
import ./drift { Rebuff }
import ./editor
import ./plane { Point }
import ./puzzle { Puzzle }
import ./scale { locate }
import ./svg

pub fn draw(drawn: Puzzle) -> Html {
  track = drawn.track
  line = svg.lines(track.path.map(cell => locate(cell)))
  var parts: List<Html> = [svg.stroke(line, svg.red, 2.6)]
  for night in track.nights { parts.push(svg.disc(locate(night), 4.6, svg.red)) }
  if editor.near_miss(track) is some(miss) { parts.push(svg.symbol(:burst, impact(miss))) }
  parts.push(svg.symbol(:ship, locate(track.path[0])))
  parts.push(svg.symbol(:nut, locate(track.position())))

  // The nut covers its cell's mark, which is the first that the reader needs.
  nut = locate(track.position())
  parts += match drawn.setup.chart.at(track.position()) {
    :current(heading) => [
      svg.symbol(:clearing, nut, heading.degrees),
      svg.symbol(:current, nut, heading.degrees),
    ]
    else => [svg.disc(nut, 10.0, svg.sea), svg.symbol(:eye, nut)]
  }

  "<g id='track'>\n{parts}</g>\n"
}

pub fn impact(miss: Rebuff) -> Point { locate(miss.from).mix(locate(miss.cliff), 0.6) }
