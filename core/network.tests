import ./contours { Contour }
import ./geometry { point }
import ./meshes { unsmoothed }
import ./units { from_ticks }

fn network_of(contours: [Contour]) -> Network {
  joined = meshes.welded(contours)
  Network.of(joined.mesh, joined.by_line, none) else panic("it's short")
}

test "a lone outline is a loop from its own start" {
  square = Contour.rectangle(1.0, 2.0, 10.0, 10.0)
  network = network_of([square])
  expect network.nodes.is_empty()
  expect network.chains is [chain] and chain.track.is_loop and chain.ends is none
  expect network.chains[0].track.points == unsmoothed(square, 0.005).points
}

test "paths that meet end to end become one chain, in the first one's direction" {
  (a, b, c, d) = (point(0.0, 0.0), point(5.0, 0.0), point(5.0, 5.0), point(9.0, 5.0))
  network =
    network_of([Contour.polyline([b, c]), Contour.polyline([b, a]), Contour.polyline([d, c])])
  expect network.chains is [chain] and chain.track.points == [a, b, c, d]
  expect network.chains[0].ends is some((first, last))
    and network.nodes[first] == Node { position: a, arms: 1 }
    and network.nodes[last] == Node { position: d, arms: 1 }
}

test "two rooms have three walls between two junctions" {
  network = network_of([0.0, 10.0].map(x => Contour.rectangle(x, 0.0, 10.0, 10.0)))
  expect network.nodes.map(node => node.arms) == [3, 3]
  expect network.chains.map(chain => from_ticks(chain.track.length())) == [30.0, 10.0, 30.0]
}

test "a figure of eight has two chains from a junction back to it" {
  corners = [point(0.0, 0.0), point(8.0, 6.0), point(8.0, 0.0), point(0.0, 6.0)]
  network = network_of([Contour.polygon(corners)])
  expect network.nodes == [Node { position: point(4.0, 3.0), arms: 4 }]
  expect network.chains.map(chain => chain.ends) == [(0, 0), (0, 0)]
}

test "each edge knows the first line that drew it, however it was split or turned around" {
  (a, b, c, d) = (point(0.0, 0.0), point(3.0, 0.0), point(5.0, 0.0), point(5.0, 5.0))
  paths = [Contour.polyline([a, a, b]), Contour.polyline([d, c, a])]
  expect network_of(paths).chains is [chain] and chain.track.points == [a, b, c, d]

  mesh = meshes.welded(paths).mesh
  Routes { routes, edges_at } = Routes.of(mesh)
  expect routes is [route] and lines_along(route, mesh, edges_at) == [1, 3, 2]
}
