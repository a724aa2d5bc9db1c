// How a trial looks on the plate: its dashed lines, its footprints, and those that come in reach.
import browser
import ../game/footprint { Footprint }
import ../geometry { Point, level }
import ../plate/figure { Segment }
import ./painter { Painter }

// The pen starts its dashes afresh on each line, and a piece is hardly longer than a dash. So the
// pieces are joined end to end.
pub fn joined(take pieces: List<Segment>) -> List<List<Point>> {
  var lines = List<List<Point>>()
  while pieces.pop() is some(first) {
    var line: List<Point> = [first.from, first.to]
    lengthen(edit line, edit pieces)
    line.reverse()
    lengthen(edit line, edit pieces)
    lines.push(line)
  }

  lines
}

fn lengthen(edit line: List<Point>, edit pieces: List<Segment>) {
  loop {
    end = line[line.size - 1]
    found =
      pieces.find_last_where(piece => meet(piece.from, end) or meet(piece.to, end)) else return
    next = pieces.remove(found)
    line.push(if meet(next.from, end) { next.to } else { next.from })
  }
}

fn meet(a: Point, b: Point) -> Bool { (a.x - b.x).abs() + (a.y - b.y).abs() < 1e-9 }

pub fn draw_lines(painter: Painter, lines: [List<Point>], opacity: F64) {
  if opacity < 0.02 { return }
  painter.pen.save()
  painter.pen.set_line_dash([6, 6])
  painter.pen.begin_path()
  for line in lines { painter.trace_open(level(line, 0.0)) }
  painter.stroke("rgb(255 112 208 / {opacity})", 2.2)
  painter.pen.restore()
}

pub fn draw_tried(painter: Painter, footprint: Footprint) {
  edge = level(footprint.outline(), 0.0)
  painter.fill(edge, "#ff70d066")
  painter.outline(edge, "#ffb3e6", pixels_wide: 2.0)
}

pub fn draw_lit(painter: Painter, footprint: Footprint) {
  edge = level(footprint.outline(), 0.0)
  painter.fill(edge, "#ffffff59")
  painter.outline(edge, "#ffffff4d", pixels_wide: 12.0)
  painter.outline(edge, "#ffffff", pixels_wide: 3.0)
}
