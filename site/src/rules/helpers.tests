import ./bender { Bend, Lineup, Pull, Roll }
import ./inches { Sixteenths }
import ./pipe { Pipe }

pub fn length(text: Str) -> Sixteenths { inches.parse(text) else panic("that isn't a length") }

pub fn bend(mark: Str, pull: Pull, roll: Roll = 0, lineup: Lineup = Lineup {}) -> Bend {
  Bend { mark: length(mark), lineup, roll, pull }
}

pub fn piece(bends: [Bend], cut: Str? = none) -> Pipe {
  var pipe = Pipe.with_bends(bends) else panic("those bends can't be made")
  if cut is some(text) {
    pipe.cut(length(text)) catch _ { panic("that cut can't be made") }
  }

  pipe
}
