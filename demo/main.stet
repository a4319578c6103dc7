// Prints a sheet of sample borders as SVG, and logs each stretch that breaks its limits.

import borders { Contour, Layout, Motif, Options, Pattern, Piece, Point, point }
import markup

data Sample { title: Text, paths: List<Contour>, pattern: Pattern, options: Options = Options {} }

fn samples() -> List<Sample> {
  dashes = Pattern.dashed(12.0, 8.0)
  dash_dot = Pattern {
    repeat: [Motif.dash(14.0).then_gap(4.0), Motif.ornament("dot", 4.0).then_gap(4.0)],
  }

  vine = Pattern {
    repeat: [Motif.ornament("leaf", 16.0).then_gap(3.0), Motif.ornament("dot", 4.0).then_gap(3.0)],
    min_scale: 0.4,
    max_scale: 2.0,
    corner: Motif.ornament("rosette", 16.0),
    junction: Motif.ornament("rosette", 16.0),
  }

  route = Pattern {
    ..dashes,
    end: Motif.ornament("arrow", 12.0),
    junction: Motif.ornament("ring", 10.0),
  }

  [
    Sample {
      title: "A dash on every corner",
      paths: [frame(), star(100.0, 82.0, 62.0)],
      pattern: dashes,
    },
    Sample {
      title: "No seam",
      paths: [heart(), Contour.circle(point(100.0, 70.0), 26.0)],
      pattern: Pattern.dotted(4.0, 5.0),
    },
    Sample { title: "Shared walls, drawn once", paths: rooms(), pattern: dash_dot },
    Sample { title: "Rigid ornaments", paths: window(), pattern: vine },
    Sample { title: "Ends and junctions", paths: trails(), pattern: route },
    Sample { title: "Short sides are merged", paths: [ticket()], pattern: dashes },
    Sample {
      title: "Rounded corners",
      paths: [card()],
      pattern: Pattern { ..dashes, corner: Motif.ornament("ring", 12.0) },
      options: Options { corner_size: 40.0 },
    },
    Sample {
      title: "Cut corners",
      paths: [label()],
      pattern: dashes,
      options: Options { corner_size: 40.0 },
    },
  ]
}

fn frame() -> Contour { Contour.rectangle(0.0, 0.0, 200.0, 153.0) }

fn star(x: F64, y: F64, radius: F64) -> Contour {
  Contour.polygon(List.filled_by(10, i => {
    angle = (F64(i) * 36.0).to_radians()
    point(x, y) + point(angle.sin(), -angle.cos()) * if i % 2 == 0 { radius } else { radius * 0.45 }
  }))
}

fn heart() -> Contour {
  Contour {
    start: point(100.0, 30.0),
    segments: [
      :cubic(point(150.0, -40.0), point(270.0, 50.0), point(100.0, 153.0)),
      :cubic(point(-70.0, 50.0), point(50.0, -40.0), point(100.0, 30.0)),
    ],
    is_closed: true,
  }
}

fn rooms() -> List<Contour> {
  [
    Contour.rectangle(0.0, 0.0, 120.0, 100.0),
    Contour.rectangle(120.0, 0.0, 80.0, 52.0),
    Contour.rectangle(120.0, 52.0, 80.0, 101.0),
    Contour.rectangle(50.0, 100.0, 70.0, 53.0),
  ]
}

fn window() -> List<Contour> {
  arch = Contour {
    start: point(20.0, 80.0),
    segments: [:arc(point(100.0, 80.0), 180.0)],
    is_closed: true,
  }

  [arch, Contour.rectangle(20.0, 80.0, 160.0, 73.0)]
}

fn trails() -> List<Contour> {
  [
    Contour {
      start: point(0.0, 140.0),
      segments: [:cubic(point(130.0, 170.0), point(60.0, 0.0), point(200.0, 20.0))],
    },
    Contour.polyline([
      point(10.0, 5.0),
      point(10.0, 70.0),
      point(170.0, 70.0),
      point(200.0, 145.0),
    ]),
  ]
}

// A rectangle with cut corners, and a notch in its top.
fn ticket() -> Contour {
  outline = [
    (9, 0),
    (90, 0),
    (100, 8),
    (110, 0),
    (191, 0),
    (200, 9),
    (200, 144),
    (191, 153),
    (9, 153),
    (0, 144),
    (0, 9),
  ]
  Contour.polygon(outline.map(((x, y)) => point(F64(x), F64(y))))
}

fn card() -> Contour {
  Contour {
    start: point(20.0, 0.0),
    segments: [
      :line(point(180.0, 0.0)),
      :arc(point(180.0, 20.0), 90.0),
      :line(point(200.0, 133.0)),
      :arc(point(180.0, 133.0), 90.0),
      :line(point(20.0, 153.0)),
      :arc(point(20.0, 133.0), 90.0),
      :line(point(0.0, 20.0)),
      :arc(point(20.0, 20.0), 90.0),
    ],
    is_closed: true,
  }
}

fn label() -> Contour {
  outline = [(16, 0), (184, 0), (200, 16), (200, 137), (184, 153), (16, 153), (0, 137), (0, 16)]
  Contour.polygon(outline.map(((x, y)) => point(F64(x), F64(y))))
}

// A dash is stroked along its lines. An ornament is drawn around the origin, pointing along x, and
// is then moved and turned into place.
fn draw(piece: Piece) -> Html {
  if piece.name == "dash" {
    lines: List<Html> = piece.lines.map(line => "<polyline points='{coordinates(line)}'/>")
    return "<g fill='none' stroke='#1d3557' stroke-width='3'>{lines}</g>"
  }

  shape: Html = match piece.name {
    "leaf" => "<path d='M-1 0Q-.3 .8 1 0Q-.3 -.8 -1 0' fill='#2a7f62'/>"
    "arrow" => "<path d='M1 0L-1 .8V-.8Z' fill='#c1121f'/>"
    "ring" => "<circle r='.85' fill='none' stroke='#c1121f' stroke-width='.35'/>"
    "rosette" => "<path d='M0 0C-1.3 -1.3 1.3 -1.3 0 0C1.3 -1.3 1.3 1.3 0 0C1.3 1.3 -1.3 1.3 0 0C-1.3 1.3 -1.3 -1.3 0 0' fill='#c1121f'/>"
    else => "<circle r='1' fill='#1d3557'/>"
  }

  move = "translate({coordinates([piece.position])}) rotate({piece.angle.to_fixed(2)})"
  "<g transform='{move} scale({piece.length / 2.0})'>{shape}</g>"
}

fn coordinates(points: [Point]) -> Text {
  points.map(at => "{at.x.to_fixed(2)},{at.y.to_fixed(2)}").join(" ")
}

fn panel(index: Int, title: Str, layout: Layout) -> Html {
  pieces: List<Html> = layout.pieces.map(piece => draw(piece))
  """
    <g transform='translate({30 + index % 3 * 250} {30 + index / 3 * 220})'>
    {pieces}
    <text x='100' y='185' text-anchor='middle' font-family='sans-serif' font-size='12'>{title}</text>
    </g>
    """
}

fn main() {
  var panels = List<Html>()
  for index, sample in samples() {
    layout = borders.fit(sample.paths, sample.pattern, sample.options)
    for stretch in layout.problems() {
      Log.line(
        "{sample.title}: the stretch from {coordinates([stretch.start])} is at scale {stretch.scale}"
      )
    }

    panels.push(panel(index, sample.title, layout))
  }

  sheet: Html = """
    <svg xmlns='http://www.w3.org/2000/svg' viewBox='0 0 760 680'>
    <rect width='760' height='680' fill='#fffdf7'/>
    {panels}
    </svg>
    """
  Console.print(sheet.text())
}
