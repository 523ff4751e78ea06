// The bender's handle: holding it, and its swing when a bend is made.
import ../rules/bender { Bend, Pull }
import ./setup

// A bend is made at once, and this only acts it out, so nothing is lost if it's interrupted.
data Swing { bend: Bend, degrees: F64 }

var swing: Swing? = none

// How far the handle has been dragged, while it's being held.
pub var held: Pull? = none

live resting = setup.begun?.degrees() else 0

// The angle that the handle is drawn at.
pub live degrees = match (@held, @swing) {
  (some(pull), _) => F64(pull)
  (_, some(moving)) if setup.begun == moving.bend => moving.degrees
  else => F64(@resting)
}

pub fn grab() { @held = @resting }

pub fn drag_to(pull: Pull) {
  if @held is not none { @held = max(pull, @resting) }
}

pub fn abandon() { @held = none }

pub fn let_go() {
  pull = @held.take() else return
  if pull > @resting and setup.pull_to(pull) { act_out(F64(pull)) }
}

pub fn pull_to(pull: Pull) {
  start = F64(@resting)
  if setup.pull_to(pull) { act_out(start) }
}

action act_out(start: F64) {
  restart if running

  @swing = none
  bend = setup.begun else return
  if Window.matches_media("(prefers-reduced-motion: reduce)") { return }
  @swing = Swing { bend, degrees: start }
  began = await Window.next_frame()
  while @swing is not none {
    seconds = ((await Window.next_frame()) - began) / 1000.0
    @swing = angle_at(bend, start, seconds).map(angle => Swing { bend, degrees: angle })
  }
}

const degrees_a_second = 140.0
const seconds_to_settle = 0.6

// The handle sweeps to the full pull, and then quivers to rest at the angle that's kept.
fn angle_at(bend: Bend, start: F64, seconds: F64) -> F64? {
  released = seconds - (F64(bend.pull) - start) / degrees_a_second
  if released < 0.0 { return start + seconds * degrees_a_second }
  if released > seconds_to_settle { return none }
  quiver = (-7.0 * released).exp() * (28.0 * released).cos()
  F64(bend.degrees()) + F64(bend.pull - bend.degrees()) * quiver
}
