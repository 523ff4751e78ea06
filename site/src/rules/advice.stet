// The debrief, in words.
import ./bender { Bend, Lineup }
import ./debrief { Slip }
import ./inches { Sixteenths, show }
import ./pipe { Pipe }
import ./trial { Debrief }

pub data Advice { headline: Text, details: List<Text> }

pub fn of(found: Debrief, made: Pipe) -> Advice {
  repaired = found.repair.pipe
  var advice = match found.fault {
    :wrong(slip, bend, wanted) => explain(slip, made.number_of(bend.mark), bend, wanted)
    :extra(bend) => say(
      "Bend {made.number_of(bend.mark)} shouldn't be there.",
      "Leave the pipe straight at {show(bend.mark)}.",
    )
    :missing(wanted) => say(
      if made.bends.is_empty() { "Nothing is bent yet." } else { "A bend is missing." },
      "The run needs {wanted.degrees()}° at {show(wanted.mark)}.",
    )
    :cut(_) => Advice { headline: "The bends are good, but the length isn't.", details: [] }
  }

  if has_more_changes(found, made) {
    advice.details.push("That isn't the only change, so check the table for the rest.")
  }

  // There's only ever one order to cut, and a pipe that the saw saves has its own.
  if found.remedy is :saw(length) {
    if repaired.length != length {
      advice.details.push("The pipe in the table is {show(repaired.length)} long.")
    }
  } else if repaired.length != made.length {
    advice.details.push(order_to_cut(made, repaired.length))
  }

  if found.is_turned_round {
    advice.details.push(
      "The pipe that would pass is turned round, with its red end at the other box from yours."
    )
  }

  advice
}

pub fn order_to_cut(made: Pipe, length: Sixteenths) -> Text {
  way = if made.length > length { "shorter" } else { "longer" }
  "Cut to {show(length)}, which is {show(made.length - length)} {way} than this piece."
}

fn say(headline: Str, detail: Str) -> Advice { Advice { headline, details: [detail] } }

// Whether mending just the fault that's named would still leave the bends unlike the repair's.
fn has_more_changes(found: Debrief, made: Pipe) -> Bool {
  var mended = made.bends.filter(bend => found.fault.blamed() != bend)
  match found.fault {
    :wrong(:mark, bend, wanted) => mended.push(Bend { ..bend, mark: wanted.mark })
    :wrong(:lineup, bend, wanted) => mended.push(Bend { ..bend, lineup: wanted.lineup })
    :wrong(:roll, bend, wanted) => mended.push(Bend { ..bend, roll: wanted.roll })
    :wrong(:angle, bend, wanted) => mended.push(Bend { ..bend, pull: wanted.pull })
    :missing(wanted) => mended.push(wanted)
    :extra(_) | :cut(_) => {}
  }

  mended.sorted_by(bend => bend.start()) != found.repair.pipe.bends
}

fn explain(slip: Slip, number: Int, made: Bend, wanted: Bend) -> Advice {
  match slip {
    :mark => misplaced(number, made, wanted)
    :lineup => say(
      "Mark {number} was lined up wrong.",
      "You used {in_words(made.lineup)}. It needs {in_words(wanted.lineup)}.",
    )
    :roll => say(
      "Bend {number} is rolled wrong.",
      "You rolled to {made.roll}°, and it needs {wanted.roll}°.",
    )
    :angle => misjudged(number, made, wanted)
  }
}

fn misplaced(number: Int, made: Bend, wanted: Bend) -> Advice {
  error = made.mark - wanted.mark
  way = if error > 0 { "too far from" } else { "too close to" }
  is_take_up = (error - inches.nearest_sixteenth(bender.take_up)).abs() <= 8
  is_stub = wanted.degrees() >= 85 and wanted.lineup == Lineup {}
  cause = if is_take_up and is_stub { " Did you deduct the bender's take-up?" } else { "" }
  say(
    "Mark {number} is {show(error)} {way} the red end.",
    "You marked {show(made.mark)}, and {show(wanted.mark)} works.{cause}",
  )
}

fn misjudged(number: Int, made: Bend, wanted: Bend) -> Advice {
  error = made.degrees() - wanted.degrees()
  way = if error > 0 { "over" } else { "under" }
  outcome = "You pulled to {made.pull}°, and it sprang back to {made.degrees()}°."
  say(
    "Bend {number} is {error.abs()}° {way}.",
    "{outcome} Pull to {wanted.pull}° to keep {wanted.degrees()}°.",
  )
}

fn in_words(lineup: Lineup) -> Text {
  "the {lineup.symbol.name} with the hook to the {lineup.hook.name} end"
}
