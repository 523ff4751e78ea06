// Lining a mark up in the bender, rolling the pipe and pulling.
import icons { Icon }
import ../rules/bender { End, Lineup, Pull, Roll, Symbol, after_springback }
import ../state/handle
import ../state/setup
import ../state/workshop

pub view BenderControls() {
  <section class="tool">
    <div class="heading">
      <h3><Icon name={icons.spline}/>"Bender"</h3>
      if setup.mark is some(at) {
        if setup.begun is none {
          <button class="ghost small" on.click={workshop.work(pipe => pipe.erase_mark(at))}>
            "Erase mark {workshop.pipe.number_of(at)}"
          </button>
        }
        <button class="ghost small" on.click={setup.choose(none)}>"Take pipe out"</button>
      } else {
        <span class="hint">"Needs a mark to line up with"</span>
      }
    </div>
    <fieldset disabled={setup.mark is none or setup.begun is not none}>
      <LineupRows/>
      <RollRow/>
    </fieldset>
    <fieldset disabled={setup.mark is none}><PullForm/></fieldset>
  </section>
}

view LineupRows() {
  <div class="setting">
    <span>"Line up"</span>
    <div class="segmented" role="group" aria-label="Symbol on the mark">
      for symbol in Symbol.all {
        <button
          aria-pressed={setup.lineup.symbol == symbol}
          on.click={setup.line_up(Lineup { ..setup.lineup, symbol })}
        >
          <Icon name={icon_for(symbol)}/>
          {symbol.label}
        </button>
      }
    </div>
  </div>
  <div class="setting">
    <span>"Hook to"</span>
    <div class="segmented" role="group" aria-label="End that the hook faces">
      for hook in End.all {
        <button
          aria-pressed={setup.lineup.hook == hook}
          on.click={setup.line_up(Lineup { ..setup.lineup, hook })}
        >
          if hook == :red { "Red end" } else { "Far end" }
        </button>
      }
    </div>
  </div>
}

fn icon_for(symbol: Symbol) -> icons.Drawing {
  match symbol {
    :arrow => icons.arrow_down
    :notch => icons.triangle
    :star => icons.star
  }
}

view RollRow() {
  <div class="setting">
    <span>"Roll"</span>
    <input
      type="range"
      aria-label="Roll"
      min="0"
      max={360 - bender.roll_step}
      step={bender.roll_step}
      value={setup.roll}
      on.input={setup.roll_to(value)}
    />
    <output>"{setup.roll}°"</output>
    <Sight/>
  </div>
}

// What's seen on sighting down the pipe from its red end. The bender always bends straight up, and
// the earlier bends swing round as the pipe is rolled.
view Sight() {
  <svg
    class="sight"
    viewBox="-20 -20 40 40"
    role="img"
    tabindex="0"
    aria-label="The bends, seen from the red end"
    data-tip="Sighting from the red end: this bend is yellow, and the others are blue."
  >
    <circle class="dial" r="19"/>
    for bend in workshop.pipe.bends key bend.mark {
      <path
        class="earlier"
        d="M0 0V-16"
        transform="rotate({(setup.roll - bend.roll).floor_mod(360)})"
      />
    }
    <path class="next" d="M0 0V-16M-4 -11L0 -16L4 -11"/>
    <circle class="bore" r="4"/>
  </svg>
}

view PullForm() {
  var pull: Pull? = 45

  <form on.submit={if @pull is some(pull) { handle.pull_to(pull) }}>
    <div class="setting">
      <span>"Pull to"</span>
      <input
        type="range"
        aria-label="Pull angle"
        min="0"
        max={bender.max_pull}
        value={@pull else 0}
        on.input={@pull = value}
      />
      <input class="degrees" inputmode="numeric" aria-label="Pull, in degrees" value={edit @pull}/>
      <button disabled={@pull is none}>"Pull"</button>
    </div>
    <p class="hint forecast">
      if @pull is some(pull) {
        "Pulled to {pull}°, it springs back to "
        <b>"{after_springback(pull)}°"</b>
        "."
      } else {
        "Give a whole number of degrees, up to {bender.max_pull}."
      }
    </p>
  </form>
}
