// The pipe as if it were still straight, lying along a tape measure.
import ../rules/inches { Sixteenths, show }
import ../state/setup
import ../state/workshop

fn percent(ticks: Int) -> F64 {
  100.0 * F64(ticks) / F64(inches.to_ticks(workshop.pipe.length))
}

// A pointer is only steady enough for quarters of an inch.
fn place_under(event: PointerEvent) -> Sixteenths {
  length = workshop.pipe.length
  quarters = (event.x / max(event.width, 1.0) * F64(length) / 4.0).round()
  (quarters * 4.0).to_int_clamped(0, length)
}

pub view Strip() {
  var hovered: Sixteenths? = none

  <div class="scroller">
    <div class="strip">
      <div
        class="stick"
        role="presentation"
        on.pointermove={@hovered = place_under(event)}
        on.pointerleave={@hovered = none}
        on.click={setup.pencil(place_under(event))}
      >
        <div class="steel">
          for bend in workshop.pipe.bends key bend.mark {
            <span
              class="curve"
              style.left="{percent(bend.start()).round_to(2)}%"
              style.width="{percent(bend.length()).round_to(2)}%"
            ></span>
          }
        </div>
        <Rule/>
      </div>
      for i, mark in workshop.pipe.marks.sorted() key mark {
        <button
          class="plain mark-number flag"
          class.chosen={setup.mark == mark}
          style.left="{percent(inches.to_ticks(mark))}%"
          aria-label="Mark {i + 1} at {inches.plain(show(mark))}"
          aria-pressed={setup.mark == mark}
          data-tip={show(mark)}
          on.click={setup.choose(mark)}
        >
          "{i + 1}"
        </button>
      }
      if @hovered is some(at) {
        along = percent(inches.to_ticks(at))
        <span class="flag pencil" style.left="{along}%"></span>
        <div class="readout pencil">
          <span style.width="calc({along}% - 2.2rem)"></span>
          <span class="tag">{show(at)}</span>
        </div>
      }
    </div>
  </div>
  <Sum/>
}

view Rule() {
  whole_inches = workshop.pipe.length / 16

  <svg class="rule" aria-hidden="true">
    for inch in 1..=whole_inches {
      x = "{percent(inch * inches.ticks_per_inch)}%"
      <line x1={x} x2={x} y2={if inch % 6 == 0 { 9 } else { 5 }}/>
      if inch % 6 == 0 and inch < whole_inches {
        <text x={x} y="20" class.foot={inch % 12 == 0}>"{inch}"</text>
      }
    }
  </svg>
}

view Sum() {
  <p class="sum">
    for i, length in workshop.pipe.taped_portions() key i {
      if i > 0 { " + " }
      if i % 2 == 0 {
        <span>"{show(length)} straight"</span>
      } else {
        <span class="curved">"{show(length)} curve"</span>
      }
    }
    " = "
    <b>{show(workshop.pipe.length)}</b>
  </p>
}
