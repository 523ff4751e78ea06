import ../rules/jobs { Job, sheets_of }
import ../rules/tape { Span }
import ./room

// A picture this wide, with a touch screen's large buttons, and its words in a wide font.
fn measured(width: Int, font_size: F64, has_names: Bool, wanted: [Label]) -> Measures {
  height = width * 54 / 100
  Measures {
    picture: Patch { x: 0, y: 0, width, height },
    covered: [Patch { x: width - 124, y: height - 44, width: 116, height: 36 }],
    sizes: Map.of(wanted.filter(label => has_names or label.subject is :leg(_)), label => {
      size = (F64(label.text.char_count()) * font_size * 0.6 + 14.0, font_size * 1.5 + 2.0)
      (label.id, (size.0.to_int_clamped(), size.1.to_int_clamped()))
    }),
  }
}

fn distance(patch: Patch, spot: Spot) -> F64 {
  half = vec2(F64(patch.width), F64(patch.height)) / 2.0
  ((spot - patch.center()).abs() - half).max(vec2(0.0, 0.0)).length()
}

// The first two are the smallest pictures without names and with them, beside a scroll bar.
test "on every wall, every label and name has room near what it belongs to" {
  set_time_limit(120s)
  (width, font_size, has_names) =
    each((285, 10.4, false), (454, 13.6, true), (370, 10.4, false), (832, 13.6, true))
  camera = room.camera_for(room.home)
  for sheet in sheets_of(each(Job.all)) {
    count = tape.landmarks(sheet).size
    for pair in 0..count * count {
      legs = tape.measure(sheet, Span { from: pair / count, to: pair % count })?.legs else []
      measures = measured(width, font_size, has_names, of(sheet.wall, legs))
      found = places(sheet, legs, camera, measures)
      expect found.size == legs.size + if has_names { 2 } else { 0 }
      for leg in legs {
        patch = found.get(id_of(leg)) else panic("{leg.text} is left out")
        along = List.filled_by(41, step => leg.from.mix(leg.to, F64(step) / 40.0))
        expect along.any(it => distance(patch, in_pixels(it, camera, measures.picture)) <= 40.0)
      }

      if not has_names { continue }
      boxes = [sheet.wall.left, sheet.wall.right]
      middles = boxes.map(box => box.exit().transform_point(shape.x_axis * -2.0))
      spots = middles.map(middle => in_pixels(middle, camera, measures.picture))
      for i, id in [LabelId.left_box, :right_box] {
        patch = found.get(id) else panic("the {boxes[i].name} has no name")
        expect distance(patch, spots[i]) <= 40.0
        expect distance(patch, spots[i]) * 2.0 < distance(patch, spots[1 - i])
      }
    }
  }
}
