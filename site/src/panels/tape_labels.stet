// The tape's labels and the boxes' names, laid over the picture at the size that they're drawn.
import page
import ../rules/tape { Leg }
import ../scene/camera { Camera }
import ../scene/labels { Measures }
import ../scene/layout { Patch }
import ../state/workshop

const tooltip = `[role="tooltip"]`

// Give it a key that changes with its legs, since their words are only measured once for each size
// of the picture.
pub view TapeLabels(camera: Camera, legs: List<Leg>) {
  var measures: Measures? = none
  live words = labels.words(workshop.sheet, legs)
  live places = @measures.map(it => labels.places(workshop.sheet, legs, camera, it))

  task follow_the_picture {
    await next_draw()
    await page.watch_rect(".scene", _ => { @measures = measure(@words.size) })
  }

  task follow_tooltips {
    await next_draw()
    await page.watch_rect(tooltip, _ => { @measures = measure(@words.size) })
  }

  // Words that have no place are still drawn, unseen, so that they can be measured.
  for i, text in @words key i {
    place = @places.map(it => it[i]) else none
    <span
      id="label-{i}"
      class="tag placed"
      class.wide-only={i < 2}
      class.leg={i >= 2}
      class.left-out={place is none}
      style.left="{place?.x else 0}px"
      style.top="{place?.y else 0}px"
    >
      {text}
    </span>
  }
}

fn measure(count: Int) -> Measures? {
  scene = try page.rect(".scene")
  Measures {
    picture: Patch { x: 0, y: 0, width: whole(scene.width), height: whole(scene.height) },
    covered: [".view-buttons", tooltip].filter_map(selector => {
      over = try page.rect(selector)
      (x, y) = (whole(over.x - scene.x), whole(over.y - scene.y))
      Patch { x, y, width: whole(over.width), height: whole(over.height) }
    }),
    sizes: List.filled_by(count, i => size_of("#label-{i}")),
  }
}

fn size_of(selector: Str) -> (Int, Int)? {
  drawn = try page.rect(selector)
  if drawn.width == 0.0 { none } else { (whole(drawn.width), whole(drawn.height)) }
}

// The layout's spacing is more than this can round off.
fn whole(pixels: F64) -> Int { pixels.round().to_int_clamped() }
