// The results of a trial fitting's three checks, in words.
import ./inches { show, to_sixteenths }
import ./pipe { Pipe }
import ./shape { Point }
import ./trial { Trial }
import ./wall { Wall }
import ./fitting

pub data Finding { is_met: Bool, text: Text }

pub fn of(trial: Trial, wall: Wall, pipe: Pipe) -> List<Finding> {
  // The ticks never disagree with the verdict above them.
  claim result.size == 3 and result.all(finding => finding.is_met) == trial.passes()
  claim result[0].is_met == trial.arrival.reaches()
  claim result[1].is_met == trial.collisions.is_empty()

  [
    Finding { is_met: trial.arrival.reaches(), text: reach(trial, wall) },
    Finding { is_met: trial.collisions.is_empty(), text: clearance(trial) },
    Finding {
      is_met: trial.is_within_allowance,
      text: "Bends total {pipe.total_degrees()}°, and {wall.allowance}° is allowed.",
    },
  ]
}

fn reach(trial: Trial, wall: Wall) -> Text {
  arrival = trial.arrival
  if arrival.reaches() {
    gap = arrival.gap.length()
    return if gap < 1.0 / 16.0 {
      "Reaches both boxes, dead on."
    } else {
      "Reaches both boxes, {show(to_sixteenths(gap))} from dead on."
    }
  }

  target = wall.boxes_from(trial.seating.side).1
  var faults = List<Text>(), margin = ""
  if arrival.gap.length() > fitting.max_gap {
    parts = offsets(arrival.gap, shape.heading(target.exit()))
    faults = parts.map(part => "{show(part.sixteenths)} {part.way}")

    // Rounding can bring the figures back within the limit.
    limit = to_sixteenths(fitting.max_gap)
    if parts.sum(part => part.sixteenths.pow(2)) <= limit.pow(2) {
      margin = " by just over {show(limit)}"
    }
  }

  if arrival.skew > fitting.max_skew {
    faults.push("{arrival.skew.ceil().to_fixed(0)}° out of square")
  }

  "Misses the {target.name}{margin}: {faults.join(", ")}."
}

data Offset { sixteenths: Int, way: Text }

fn offsets(miss: Point, knockout_facing: Point) -> List<Offset> {
  shortfall = miss.dot(knockout_facing)
  gap = miss - knockout_facing * shortfall
  parts = [
    (shortfall, if shortfall > 0.0 { "short" } else { "too long" }),
    (gap.x, if gap.x > 0.0 { "too far right" } else { "too far left" }),
    (gap.y, if gap.y > 0.0 { "too high" } else { "too low" }),
    (gap.z, if gap.z > 0.0 { "too far out" } else { "too far in" }),
  ]
  noticeable = parts.filter(part => part.0.abs() >= 0.125)
  noticeable.map(((distance, way)) => Offset { sixteenths: to_sixteenths(distance), way })
}

fn clearance(trial: Trial) -> Text {
  if trial.collisions.is_empty() { return "Clears every obstacle." }
  hits = trial.collisions
    .sorted_by(hit => hit.distance)
    .map(hit => "the {hit.kind.name} about {show(to_sixteenths(hit.distance.round()))}")
  "Hits {hits.join(" and ")} from the red end."
}
