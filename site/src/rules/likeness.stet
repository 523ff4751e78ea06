// What two lists of bends have in common.
import ./bender { Bend }

// How many bends from the red end are the same in both.
pub fn shared_count(these: [Bend], those: [Bend]) -> Int {
  claim 0 <= result <= min(these.size, those.size)
  claim every i in 0..result { these[i] == those[i] }
  claim if result < min(these.size, those.size) { these[result] != those[result] }

  var count = 0
  while count < min(these.size, those.size) and these[count] == those[count] { count += 1 }
  count
}

// The bend of each list that the other lacks, if they have all the rest in common.
pub fn lone_swap(these: [Bend], those: [Bend]) -> (Bend, Bend)? {
  [this] = these.filter(bend => not those.has(bend)) else return none
  [that] = those.filter(bend => not these.has(bend)) else return none
  (this, that)
}
