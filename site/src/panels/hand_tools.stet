// The pencil and the saw.
import icons { Icon }
import widgets/toasts
import ../rules/inches { Sixteenths }
import ../rules/pipe { Refusal }
import ../rules/tape
import ../state/setup
import ../state/workshop

fn read_length(text: Str) -> Sixteenths? {
  length = inches.parse(text)
  if length is none {
    toasts.show(
      inches.unbroken("Write inches from 0 to 120, such as 7 3/8 or 7.375."),
      kind: :error,
    )
  }

  length
}

pub view Pencil() {
  var distance = ""
  var origin_name = tape.red_end.name
  live origins = tape.origins(workshop.pipe)
  live origin = @origins.first_where(it => it.name == @origin_name) else tape.red_end

  fn mark() {
    length = read_length(@distance) else return
    at = Sixteenths.of(@origin.at + length) else {
      toasts.show(Refusal.off_the_pipe.reason, kind: :error)
      return
    }

    if not setup.pencil(at) { return }
    @distance = ""

    // The marks may have just been renumbered.
    @origin_name = tape.red_end.name
  }

  <form class="tool" on.submit={mark()}>
    <h3><Icon name={icons.pencil}/>"Pencil"</h3>
    <div class="fields">
      <input
        aria-label="Distance to mark"
        placeholder="inches"
        autocomplete="off"
        value={edit @distance}
      />
      <select aria-label="Measured from" value={@origin.name} on.change={@origin_name = value}>
        for choice in @origins key choice.name {
          <option value={choice.name}>"from {choice.name}"</option>
        }
      </select>
      <button>"Mark"</button>
    </div>
  </form>
}

pub view Saw() {
  var length = ""

  fn cut() {
    wanted = read_length(@length) else return
    if not workshop.work(pipe => pipe.cut(wanted)) { return }
    @length = ""
    setup.choose(none)
  }

  <form class="tool" on.submit={cut()}>
    <div class="fields">
      <h3><Icon name={icons.scissors}/>"Saw"</h3>
      <input
        aria-label="Length to cut to"
        placeholder="length to keep, in inches"
        autocomplete="off"
        value={edit @length}
      />
      <button>"Cut"</button>
    </div>
  </form>
}
