// Someone who has only the tape, a pencil and the words of a worked answer. Keep this from calling
// the code in worked.stet, which it checks. Lengths are in sixteenths.
import ./bender { Bend, Lineup }
import ./fitting
import ./inches
import ./jobs { Job, Sheet }
import ./pipe { Pipe }
import ./tape { Span }
import ./trial
import ./model

// The words that are still to be read.
type Words { rest: Text }

fn Words.skip(edit self, phrase: Str) {
  @rest = @rest.cut_text(phrase).1 else panic("the words don't go on to say {phrase}")
}

fn Words.length_after(edit self, phrase: Str) -> Int {
  @skip(phrase)
  inches.parse(@rest.cut('"').0) else panic("there's no length after {phrase}")
}

fn Words.degrees_after(edit self, phrase: Str) -> Int {
  @skip(phrase)
  @rest.cut_text("°").0.to_int() else panic("there's no angle after {phrase}")
}

// The bends in the order that the words give them, and the cut.
pub data Orders { bends: List<Bend>, cut: Int }

const far_arrow = Lineup { hook: :far }
const notch = Lineup { symbol: :notch }
const far_star = Lineup { symbol: :star, hook: :far }

fn Words.first_90(edit self) -> Bend {
  @skip("Mark ")
  Bend { mark: @length_after("= "), pull: @degrees_after("pull to ") }
}

fn Words.outer_bends(edit self) -> List<Bend> {
  (roll, pull) = (@degrees_after("Roll to "), @degrees_after("pull to "))
  near = @length_after("on the arrow: at ")
  far = @length_after("with the hook toward the far end, and at ")
  @skip("toward the red end")
  [Bend { mark: near, lineup: far_arrow, roll, pull }, Bend { mark: far, roll, pull }]
}

fn Words.offset(edit self, pulled: Str, rolled: Str) -> List<Bend> {
  (second, first) = (@length_after("sooner, at "), @length_after("before that, at "))
  pull = @degrees_after(pulled)
  [Bend { mark: first, pull }, Bend { mark: second, pull, roll: @degrees_after(rolled) }]
}

// `working` is the steps of "Show me the numbers".
pub fn read(job: Job, working: [Text]) -> Orders {
  var words = Words { rest: inches.plain(working.join(" ")) }, bends = List<Bend>()
  match job {
    :stub => {
      mark = words.length_after("and mark ")
      bends.push(Bend { mark, pull: words.degrees_after("toward the red end. Pull to ") })
    }
    :offset => bends = words.offset("Arrow on each mark, and pull to ", "Roll to ")
    :rolling_offset => bends = words.offset("Pull each to ", "on the arrow, and roll to ")
    :back_to_back => {
      bends.push(words.first_90())
      from_back = words.length_after(`+ 3/4" = `)
      mark = words.length_after("from the back of the 90, which is ")
      expect mark == back_of(bends[0]) + from_back
      pull = words.degrees_after("Star, hook toward the far end, ")
      bends.push(Bend { mark, lineup: far_star, pull })
    }
    :saddle => {
      mark = words.length_after(`3/16" = `)
      bends.push(Bend { mark, lineup: notch, pull: words.degrees_after("Pull to ") })
      words.skip("on the notch")
      bends += words.outer_bends()
    }
    :wide_saddle => {
      (second, first) =
        (words.length_after("short of it, at "), words.length_after("before that, at "))
      (third, fourth) = (words.length_after(`2" to `), words.length_after("more to "))
      pull = words.degrees_after("Pull each to ")
      for (mark, phrase) in [
        (first, "rolled to "),
        (second, ", "),
        (third, ", "),
        (fourth, "and "),
      ] {
        bends.push(Bend { mark, pull, roll: words.degrees_after(phrase) })
      }
    }
    :kick => {
      bends.push(words.first_90())
      (from_back, mark) = (words.length_after(`- 1 1/4" = `), words.length_after("which is "))
      expect mark == back_of(bends[0]) + from_back
      (roll, pull) = (words.degrees_after("Roll to "), words.degrees_after("pull to "))
      bends.push(Bend { mark, roll, pull })
    }
    :home_run => {
      bends.push(words.first_90())
      center = words.length_after("from the back of the 90, at ")
      (roll, pull) = (words.degrees_after("Notch, roll to "), words.degrees_after(", "))
      bends.push(Bend { mark: center, lineup: notch, roll, pull })
      bends += words.outer_bends()
      last = words.length_after("from the back of the 90, at ")
      last_roll = words.degrees_after("Star, hook toward the far end, roll to ")
      bends.push(Bend {
        mark: last,
        lineup: far_star,
        roll: last_roll,
        pull: words.degrees_after(", "),
      })
    }
  }

  words.skip("Cut to ")
  Orders { bends, cut: words.length_after("= ") }
}

// Where the bench's pencil measures from, when it's told to start at the back of this bend.
fn back_of(bend: Bend) -> Int {
  origins = tape.origins(Pipe.with_bends([bend]) else panic("the 90 can't be bent"))
  (origins.first_where(it => it.name == "back of bend 1") else panic("it has no back")).at
}

fn make(orders: Orders) -> Pipe {
  var pipe = Pipe()
  for bend in orders.bends {
    expect bend.roll % bender.roll_step == 0
    pipe.add_mark(bend.mark)
    pipe.bend(bend)
  }

  pipe.cut(orders.cut)
  pipe
}

test "on every wall, a pipe that's made from the words of the worked answer passes" {
  job = each(Job.all)
  sheet = job.sheet(each(1..=100))
  made = make(read(job, sheet.working))
  expect made.bends == sheet.example.bends and made.length == sheet.example.length
  expect trial.run(sheet, made).passes()
  expect model.judge(sheet.wall, made, model.strict) == :passes
}

test "on every wall, a first pull that's 7° too far passes or has a bend named" {
  job = each(Job.all)
  sheet = job.sheet(each(1..=100))
  var orders = read(job, sheet.working)
  orders.bends[0].pull += 7
  tried = trial.run(sheet, make(orders))
  expect tried.passes() or tried.debrief?.fault.blamed() == orders.bends[0]
  if tried.debrief is some(found) { expect fitting.passes(sheet.wall, found.repair.pipe) }
}

// What the tape says in one direction, from one of the wall's points to another.
fn taped(sheet: Sheet, direction: Str, to: Size, from: Size = 0) -> Int {
  reading = tape.measure(sheet, Span { from, to }) else panic("there's no such point")
  found = reading.legs.filter_map(leg => inches.parse(try leg.text.strip_suffix(direction)))
  found.first() else panic("the tape doesn't read {direction}")
}

// So many parts of a length, to the nearest sixteenth, with halves going up.
fn share(length: Int, above: Int, below: Int) -> Int { (2 * length * above + below) / (2 * below) }

// The marks from the red end, and then the cut, by the rules of thumb. The back of a first 90 is
// 2 5/16" past its mark.
fn with_a_pencil(job: Job, sheet: Sheet) -> List<Int> {
  across = taped(sheet, "across", 1)
  match job {
    :stub => {
      down = taped(sheet, "down", 1)
      [down - 74, down + across - 32]
    }
    :offset => {
      (rise, finish) = (taped(sheet, "up", 1), taped(sheet, "across", 2) - 48)
      [finish - 2 * rise, finish, across + share(rise, 1, 4)]
    }
    :back_to_back => {
      (left, right) = (taped(sheet, "up", 2) + 48, taped(sheet, "up", 2, from: 1) + 48)
      [left - 74, left - 74 + 37 + across + 12, left + across + right - 64]
    }
    :saddle => {
      rise = taped(sheet, "out", 2) + 12
      (center, spread) = (taped(sheet, "across", 2) + share(rise, 3, 16), share(rise, 5, 2))
      [center - spread, center, center + spread, across + share(rise, 3, 8)]
    }
    :wide_saddle => {
      rise = taped(sheet, "out", 2) + 16
      (near, far) = (taped(sheet, "across", 2) - 32, taped(sheet, "across", 3) + 32)
      [near - 2 * rise, near, far, far + 2 * rise, across + 2 * share(rise, 1, 4)]
    }
    :kick => {
      (down, out) = (taped(sheet, "down", 1), taped(sheet, "out", 1))
      [down - 74, down - 74 + 37 + 6 + 2 * out - 20, down + across - 32 + share(out, 1, 4)]
    }
    :rolling_offset => {
      square = taped(sheet, "up", 1).pow(2) + taped(sheet, "out", 1).pow(2)
      var rise = 0
      while (2 * rise + 1).pow(2) <= 4 * square { rise += 1 }
      finish = taped(sheet, "across", 2) - 112
      [finish - share(rise, 14, 10), finish, across + share(rise, 3, 8)]
    }
    :home_run => {
      (left, right) = (taped(sheet, "down", 2), taped(sheet, "down", 2, from: 1))
      (back, rise) = (left - 74 + 37, taped(sheet, "out", 2) + 12)
      center = back + 6 + taped(sheet, "across", 2) + share(rise, 3, 16)
      (spread, shrink) = (share(rise, 5, 2), share(rise, 3, 8))
      last = back + across + 12 + shrink
      [
        left - 74,
        center - spread,
        center,
        center + spread,
        last,
        left + across + right - 64 + shrink,
      ]
    }
  }
}

test "on every wall, the tape and a pencil give the worked answer's marks and cut" {
  job = each(Job.all)
  sheet = job.sheet(each(1..=100))
  orders = read(job, sheet.working)
  expect orders.bends.map(bend => bend.mark).sorted() + [orders.cut] == with_a_pencil(job, sheet)
}
