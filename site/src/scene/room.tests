import ../rules/jobs { Job, sheets_of }
import ../rules/tape
import ./camera { picture_height, picture_width }

fn with_rounding(solid: Solid) -> Solid {
  grown = vec3(solid.rounding, 0.0, solid.rounding)
  Solid { low: solid.low - grown, high: solid.high + grown }
}

fn corners(solid: Solid) -> List<Point> {
  List.filled_by(
    8,
    i => vec3(
      if i % 2 == 0 { solid.low.x } else { solid.high.x },
      if i / 2 % 2 == 0 { solid.low.y } else { solid.high.y },
      if i / 4 == 0 { solid.low.z } else { solid.high.z },
    ),
  )
}

test "everything is on the wall and in the picture, and nothing overlaps" {
  for sheet in sheets_of(each(Job.all)) {
    // Only what runs up through the ceiling is cut off there.
    expect sheet.wall.fixtures.all(
      it => it.solid.high.y < height or it.solid.high.y == wall.endless
    )
    drawn = solids(sheet.wall).map(with_rounding)
    for i, solid in drawn {
      for corner in corners(solid) {
        expect 0.0 < corner.x < width and 0.0 <= corner.y <= height and 0.0 <= corner.z
        spot = camera_for(home).project(corner)
        expect 0.0 < spot.x < picture_width and 0.0 < spot.y < picture_height
      }

      for other in drawn[..i] {
        shared = solid.high.min(other.high) - solid.low.max(other.low)
        expect min(shared.x, min(shared.y, shared.z)) <= 0.0
      }
    }
  }
}

// In a window of 320 pixels the picture has 300. A point is 24 across, and the zoom buttons take
// the last 94 by 35 of the corner.
test "on a small phone, nothing covers one of the tape's points" {
  pixel = picture_width / 300.0
  for sheet in sheets_of(each(Job.all)) {
    spots = tape.landmarks(sheet).map(landmark => camera_for(home).project(landmark.at))
    for i, spot in spots {
      expect spots[..i].all(other => (spot - other).length() >= 24.0 * pixel)
      expect spot.x < picture_width - 106.0 * pixel or spot.y < picture_height - 47.0 * pixel
    }
  }
}
