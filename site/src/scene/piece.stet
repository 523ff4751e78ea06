// Draws a piece of conduit with its red end and its pencil marks.
import ../rules/inches { Sixteenths }
import ../rules/pipe { Pipe }
import ../rules/shape { Point, Shape, stations }
import ./camera { Camera }
import ./tube { Tube }
import ./viewport { Over }

pub data Ring { mark: Sixteenths, points: List<Point> }
pub data Piece { line: List<Point>, red_end: List<Point>, rings: List<Ring> }

// `point_at` says where each distance along the pipe is in the scene.
pub fn trace_piece(pipe: Pipe, point_at: fn(F64) -> Point) -> Piece {
  length = F64(pipe.length) / 16.0
  Piece {
    line: stations(0.0, length).map(point_at),
    red_end: stations(0.0, min(tube.taped, length)).map(point_at),
    rings: pipe.marks.sorted().map(mark => {
      at = F64(mark) / 16.0
      Ring { mark, points: [point_at(at - 0.1), point_at(at + 0.1)] }
    }),
  }
}

// The pipe by itself, with its first bend pointing up.
pub fn laid_out(pipe: Pipe) -> Piece {
  bent = Shape(pipe)
  upright = shape.turned(shape.x_axis, F64(pipe.bends.first()?.roll else 0))
  trace_piece(pipe, distance => upright.transform_point(bent.point_at(distance)))
}

pub view Conduit(camera: Camera, piece: Piece) {
  <Tube camera={camera} points={piece.line}/>
  <Tube camera={camera} points={piece.red_end} finish={:red_tape}/>
  for ring in piece.rings key ring.mark {
    <Tube camera={camera} points={ring.points} finish={:pencil}/>
  }
}

pub view MarkNumbers(
  camera: Camera,
  piece: Piece,
  chosen: Sixteenths? = none,
  blamed: Sixteenths? = none,
) {
  for i, ring in piece.rings key ring.mark {
    <Over spot={camera.project(ring.points[0])}>
      <span
        class="mark-number beside"
        class.chosen={chosen == ring.mark}
        class.blamed={blamed == ring.mark}
        aria-hidden="true"
      >
        "{i + 1}"
      </span>
    </Over>
  }
}

// Six-inch squares, which show the eye which way the pipe leaves their plane.
pub view Grid(transform: Str) {
  lines = List.filled_by(61, i => "M{i * 6 - 180} -180v360M-180 {i * 6 - 180}h360")

  <path
    d={lines.join("")}
    transform={transform}
    stroke="#86b9ff20"
    vector-effect="non-scaling-stroke"
  />
}
