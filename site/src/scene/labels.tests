import ../rules/jobs { Job, sheets_of }
import ../rules/tape { Span }
import ./room

// A picture this wide, with a touch screen's large buttons, and its words in a wide font.
fn measured(width: Int, font_size: F64, has_names: Bool, texts: [Text]) -> Measures {
  height = width * 54 / 100
  Measures {
    picture: Patch { x: 0, y: 0, width, height },
    covered: [Patch { x: width - 124, y: height - 44, width: 116, height: 36 }],
    sizes: List.filled_by(texts.size, i => {
      size = (F64(texts[i].char_count()) * font_size * 0.6 + 14.0, font_size * 1.5 + 2.0)
      if i < 2 and not has_names {
        none
      } else {
        (size.0.to_int_clamped(), size.1.to_int_clamped())
      }
    }),
  }
}

fn distance(patch: Patch, spot: Spot) -> F64 {
  half = vec2(F64(patch.width), F64(patch.height)) / 2.0
  ((spot - patch.center()).abs() - half).max(vec2(0.0, 0.0)).length()
}

// The first two are the smallest pictures without names and with them, beside a scroll bar.
test "on every wall, every label and name has room near what it belongs to" {
  set_time_limit(120s)
  (width, font_size, has_names) =
    each((285, 10.4, false), (454, 13.6, true), (370, 10.4, false), (832, 13.6, true))
  camera = room.camera_for(room.home)
  for sheet in sheets_of(each(Job.all)) {
    count = tape.landmarks(sheet).size
    for pair in 0..count * count {
      legs = tape.measure(sheet, Span { from: pair / count, to: pair % count })?.legs else []
      measures = measured(width, font_size, has_names, words(sheet, legs))
      found = places(sheet, legs, camera, measures)
      for i, leg in legs {
        patch = found[i + 2] else panic("{leg.text} is left out")
        along = List.filled_by(41, step => leg.from.mix(leg.to, F64(step) / 40.0))
        expect along.any(it => distance(patch, in_pixels(it, camera, measures.picture)) <= 40.0)
      }

      if not has_names { continue }
      boxes = [sheet.wall.left, sheet.wall.right]
      middles = boxes.map(box => box.exit().transform_point(shape.x_axis * -2.0))
      spots = middles.map(middle => in_pixels(middle, camera, measures.picture))
      for i, box in boxes {
        patch = found[i] else panic("the {box.name} has no name")
        expect distance(patch, spots[i]) <= 40.0
        expect distance(patch, spots[i]) * 2.0 < distance(patch, spots[1 - i])
      }
    }
  }
}
