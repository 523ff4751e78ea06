// The tape's labels and the boxes' names, laid over the picture at the size that they're drawn.
import page
import ../rules/tape { Leg, Reading }
import ../scene/camera { Camera }
import ../scene/labels { Label, LabelId, Measures }
import ../scene/layout { Patch }
import ../scene/viewport { Over }
import ../state/workshop

const tooltip = `[role="tooltip"]`

// With no tape to make room for, each name stays at its usual place, and nothing is measured.
pub view WallLabels(camera: Camera, reading: Reading?) {
  if reading is some(shown) {
    <Arranged camera={camera} legs={shown.legs} key={shown.title}/>
  } else {
    for label in labels.of(workshop.sheet.wall, []) {
      :box(box) = label.subject else continue
      <Over spot={camera.project(labels.places_for_name(box, []).usual)}>
        <Words label={label}/>
      </Over>
    }
  }
}

view Words(label: Label, ...span) {
  <span
    ...
    class="tag"
    class.wide-only={label.subject is :box(_)}
    class.leg={label.subject is :leg(_)}
  >
    {label.text}
  </span>
}

// Give it a key that changes with its legs, since their words are only measured once for each size
// of the picture.
view Arranged(camera: Camera, legs: List<Leg>) {
  var measures: Measures? = none
  live wanted = labels.of(workshop.sheet.wall, legs)
  live places = @measures.map(it => labels.places(workshop.sheet, legs, camera, it))

  task follow_the_picture {
    await next_draw()
    await page.watch_rect(".scene", _ => { @measures = measure(@wanted) })
  }

  task follow_tooltips {
    await next_draw()
    await page.watch_rect(tooltip, _ => { @measures = measure(@wanted) })
  }

  // Words that have no place are still drawn, unseen, so that they can be measured.
  for label in @wanted {
    place = @places?.get(label.id)
    <Words
      label={label}
      id="label-{label.id.name}"
      class="placed"
      class.left-out={place is none}
      style.left="{place?.x else 0}px"
      style.top="{place?.y else 0}px"
    />
  }
}

fn measure(wanted: [Label]) -> Measures? {
  scene = try page.rect(".scene")
  var sizes = Map<LabelId, (Int, Int)>()
  for label in wanted {
    if size_of("#label-{label.id.name}") is some(size) { sizes[label.id] = size }
  }

  Measures {
    picture: Patch { x: 0, y: 0, width: whole(scene.width), height: whole(scene.height) },
    covered: [".view-buttons", tooltip].filter_map(selector => {
      over = try page.rect(selector)
      (x, y) = (whole(over.x - scene.x), whole(over.y - scene.y))
      Patch { x, y, width: whole(over.width), height: whole(over.height) }
    }),
    sizes,
  }
}

fn size_of(selector: Str) -> (Int, Int)? {
  drawn = try page.rect(selector)
  if drawn.width == 0.0 { none } else { (whole(drawn.width), whole(drawn.height)) }
}

// The layout's spacing is more than this can round off.
fn whole(pixels: F64) -> Int { pixels.round().to_int_clamped() }
