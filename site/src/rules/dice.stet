// Chooses a wall's measurements from its number, in inches and to an eighth. It's all done in whole
// numbers, so every browser gets the same wall.
//
// Saved work is kept under a wall's number, so changing a range or the order of the throws would
// put people's pipes on other walls.
import random { Rng }
import ./inches

pub const wall_count = 100
pub type WallNumber = Int where 1 <= it <= wall_count

pub type Dice { number: WallNumber, rng: Rng }

pub fn Dice.new(job: Int, number: WallNumber) -> Dice {
  Dice { number, rng: random.stream(job, number) }
}

// Wall 1 gets `first`, and any other gets a figure from `low` to `high`.
pub fn Dice.throw(edit self, first: F64, low: F64, high: F64) -> F64 {
  if @number == 1 { return first }
  F64(@rng.between(eighths(low), eighths(high))) / 8.0
}

// The distance between the boxes, which isn't left to chance, since a pipe mustn't carry over from
// one wall to another. It's over an inch from wall 1's, and moves by over a third of its range from
// each wall to the next.
pub fn Dice.run(self, first: F64, low: F64, high: F64) -> F64 {
  if @number == 1 { return first }
  var choices = List<F64>()
  for choice in eighths(low)..=eighths(high) {
    if (choice - eighths(first)).abs() > 8 { choices.push(F64(choice) / 8.0) }
  }

  choices[@number * 39 % 101 * choices.size / 101]
}

fn eighths(figure: F64) -> Int { inches.to_sixteenths(figure) / 2 }
