// Finds the tile of a scheme that's nearest, point for point, to an outline cut into edges.
//
// Once the moves are known, the nearest shape for an edge is the average of it and its partner. So
// the only unknowns are the frame's few free coordinates, and how the sketch is turned.
import math { pi }
import ./grid { Move, spot, steps_per_unit }
import ./least_squares { LeastSquares, Solution }
import ./plane { Affine, Point, point }
import ./scheme { Frame, Scheme }
import ./tile { Tile }

// `coordinates` lists the free coordinates that the scheme uses.
pub type Fitter { scheme: Scheme, coordinates: List<Size>, edges: List<EdgeModel> }

// The effects say how far each coordinate moves an edge's corner, and the slide of its move.
data EdgeModel { turn: Affine, corner_effects: List<Point>, slide_effects: List<Point> }

pub fn Fitter.new(scheme: Scheme) -> Fitter {
  var coordinates = List<Size>(), frames = List<Frame>()
  for coordinate in 0..10 {
    frame = frame_with(scheme, [coordinate], [steps_per_unit])
    if frame.corners.any(corner => corner != spot(0, 0)) {
      coordinates.push(coordinate)
      frames.push(frame)
    }
  }

  edges = List.filled_by(scheme.edge_count(), k => EdgeModel {
    turn: scheme.grid.in_plane(Move { turn: scheme.pairing(k).turn, slide: spot(0, 0) }),
    corner_effects: frames.map(frame => scheme.grid.to_plane(frame.corners[k])),
    slide_effects: frames.map(frame => scheme.grid.to_plane(frame.moves[k].slide)),
  })

  Fitter { scheme, coordinates, edges }
}

// The frame whose free coordinates have these values, and are otherwise 0.
fn frame_with(scheme: Scheme, coordinates: [Size], values: [Int]) -> Frame {
  var free = [spot(0, 0); 5]
  for i, coordinate in coordinates {
    edit corner = free[coordinate / 2]
    if coordinate % 2 == 0 { corner.x = values[i] } else { corner.y = values[i] }
  }

  Frame(scheme, free)
}

// The mean squared distance from each point of the edges to its place in the nearest tile, before
// the corners are eased in.
pub fn Fitter.error(self, edges: [List<Point>]) -> F64 {
  @best_pose(edges).error / F64(edges.sum(edge => edge.size - 1))
}

// `pose` turns the sketch so that it lies along the tile. `sources` has the point of the sketch
// that each point of the tile came from.
pub data Fit { tile: Tile, pose: Affine, sources: List<Point> }

// The nearest tile with its corners eased in, or none if it crosses itself.
pub fn Fitter.fit(self, edges: [List<Point>]) -> Fit? {
  pose = Affine.rotation(@best_pose(edges).angle)
  values = @solve(edges, pose).values[..@coordinates.size]
  halves = values.map(value => grid.whole(value * F64(steps_per_unit) / 2.0))
  half = frame_with(@scheme, @coordinates, halves)

  corners = half.corners.map(corner => @scheme.grid.to_plane(corner))
  draft = List.filled_by(edges.size, k => {
    edge = edges[k].map(at => pose.apply(at) / 2.0)
    eased(edge, corners[k], corners[k + 1]).map(at => @scheme.grid.nearest(at))
  })

  Fit { tile: try Tile.average(half, draft), pose, sources: tile.join(edges) }
}

// Bends an edge's ends to meet its corners. A corner answers to more edges than the points beside
// it do, so without this it would stick out as a spike, which often crosses the outline.
fn eased(edge: [Point], start: Point, end: Point) -> List<Point> {
  last = edge.size - 1
  List.filled_by(edge.size, i => {
    along = F64(i) / F64(last)
    edge[i] + (start - edge[0]) * (1.0 - along).powi(2) + (end - edge[last]) * along.powi(2)
  })
}

data Pose { angle: F64, error: F64 }

// Flips are about the grid's axes, so they need the sketch turned to suit. The error is a quadratic
// form in the angle's sine and cosine, so it's a sinusoid in twice the angle, and three samples
// give its lowest point.
fn Fitter.best_pose(self, edges: [List<Point>]) -> Pose {
  level = @solve(edges, Affine {}).error
  if not @scheme.has_flips() { return Pose { angle: 0, error: level } }

  mean = (level + @solve(edges, Affine.rotation(pi / 2.0)).error) / 2.0
  swing = point(level - mean, @solve(edges, Affine.rotation(pi / 4.0)).error - mean)
  Pose { angle: (-swing.y).atan2(-swing.x) / 2.0, error: mean - swing.length() }
}

fn Fitter.solve(self, edges: [List<Point>], pose: Affine) -> Solution {
  var problem = LeastSquares(@coordinates.size), unavoidable = 0.0
  for k, edge in edges {
    model = @edges[k]
    problem.pull(model.corner_effects, pose.apply(edge[0]), 1)

    last = edge.size - 1
    if last < 2 { continue }

    // Each inner point wants the slide that would lay it on its twin. Averaging moves it by half of
    // what it misses by, which is a quarter of the square.
    pairing = @scheme.pairing(k)
    turned = model.turn.after(pose)
    var sum = point(0, 0), squares = 0.0
    for i in 1..last {
      twin = edges[pairing.partner][if pairing.turn.flips() { i } else { last - i }]
      wanted = pose.apply(twin) - turned.apply(edge[i])
      sum += wanted
      squares += wanted.length_squared()
    }

    count = F64(last - 1)
    problem.pull(model.slide_effects, sum / count, count / 4.0)
    unavoidable += (squares - sum.length_squared() / count) / 4.0
  }

  solution = problem.solve()
  Solution { ..solution, error: solution.error + unavoidable }
}
