// Where everything is at each moment of a beat. `time` runs from 0 at its start to 1 at its end.
import math { tau }
import ../art/backdrop { tray_place }
import ../art/birds { Pose }
import ../art/point { Point, ease }
import ../art/pouch { Pouch, dangling, sagging }
import ../rules/materials { Fiber }
import ../rules/moves { Pull }
import ../rules/seam { Pass, Seam, Spot }
import ./script { Beat }

pub const perched = Pose { beak: Point(62.0, -23.0), is_flying: false }
const on_the_rim = Pose { beak: Point(-5.0, -46.0), tilt: -8.0, is_flying: false }
const at_the_tray = Pose { beak: tray_place.plus(-8.0, -7.0), tilt: -40.0 }
const watching = Pose { beak: Point(54.0, -12.5), tilt: -15.0, is_flying: false }

// Her mother comes and goes beyond the picture's right edge.
const arriving = Pose { beak: Point(152.0, 30.0) }
const gone = Pose { beak: Point(232.0, 36.0), facing: -1.0, tilt: 10.0 }

// A pose, and the time by which she reaches it.
type Cue = (F64, Pose)

// A beat, with all that can be worked out before it plays.
pub type Shot {
  pub readonly beat: Beat,
  before: Pouch,
  after: Pouch,
  start: Pose = perched,
  visitors_start: Pose = arriving,
}

pub fn Shot.new(beats: [Beat], at: Size) -> Shot {
  if at == 0 { return shot_of(beats[at]) }
  last = shot_of(beats[at - 1])
  Shot {
    ..shot_of(beats[at]),
    start: last.pose(1.0),
    visitors_start: last.visitors_pose(1.0) else arriving,
  }
}

fn shot_of(beat: Beat) -> Shot {
  Shot { beat, before: Pouch(beat.before), after: Pouch(beat.after) }
}

// A blunder takes longer, so that there's time to see it, and so does her mother's stitch.
pub fn Shot.seconds(self) -> F64 {
  if @beat.visitor is not none {
    return if @beat.is_tug() { 2.0 } else { 3.0 }
  }

  usual = match @beat.action {
    :move(:pierce(_) | :miss_leaf(_)) => 0.5
    :move(:thread(_) | :miss_hole(_)) => 1.2
    :move(:tug(_, _)) => 0.6
    :rest => 1.0
    :trial(_) => 1.7
    :lay | :ending(_) => 2.4
  }

  if @beat.is_blunder() { usual + 0.6 } else { usual }
}

// The time at which the seam changes.
pub fn Shot.impact(self) -> F64 {
  if @beat.action is :move(:thread(_) | :miss_hole(_)) { 0.8 } else { 0.5 }
}

pub fn Shot.seam(self, time: F64) -> read Seam {
  if time < @impact() { @beat.before } else { @beat.after }
}

pub fn Shot.pouch(self, time: F64) -> Pouch {
  @before.toward(@after, ease(time, @impact() - 0.1, @impact() + 0.2))
}

// How far the leaf has swung from its stalk, in degrees.
pub fn Shot.swing(self, time: F64, wind: Int) -> F64 {
  :trial(trial) = @beat.action else return 0.0
  force = if trial.strain == :gust { 2.0 * F64(wind) } else { 1.0 }
  force * (time * tau * 1.5).sin() * (1.0 - time)
}

// While her mother sews, she watches from the bough.
pub fn Shot.pose(self, time: F64) -> Pose {
  follow(@start, if @beat.visitor is none { @cues() } else { [(0.2, watching)] }, time)
}

pub fn Shot.visitors_pose(self, time: F64) -> Pose? {
  if @beat.visitor is none { return none }
  var cues = @cues()
  if @beat.is_tug() { cues.push((1.0, gone)) }
  follow(@visitors_start, cues, time)
}

fn follow(start: Pose, cues: [Cue], time: F64) -> Pose {
  var last: Cue = (0.0, start)
  for (due, pose) in cues {
    if time < due { return last.1.toward(pose, ease(time, last.0, due)) }
    last = (due, pose)
  }

  last.1
}

fn Shot.cues(self) -> List<Cue> {
  match @beat.action {
    :move(:pierce(spot) | :miss_leaf(spot)) => @pecking(spot)
    :move(:thread(pass) | :miss_hole(pass)) => @threading(pass)
    :move(:tug(stitch, pull)) => @tugging(@beat.before.stitches[stitch].pass, pull)
    :trial(trial) if trial.strain == :inspection => [
      (0.2, Pose { beak: Point(18.0, 4.0), tilt: -25.0 }),
      (0.8, Pose { beak: Point(18.0, 72.0), tilt: -10.0 }),
    ]
    :trial(_) | :lay => [(0.3, on_the_rim)]
    :ending(:abandoned) => [
      (0.4, Pose { beak: Point(136.0, -13.0), facing: -1.0, tilt: -15.0, is_flying: false }),
    ]
    :ending(_) | :rest => [(0.4, perched)]
  }
}

fn Shot.pecking(self, spot: Spot) -> List<Cue> {
  facing = if spot.side == :left { -1.0 } else { 1.0 }
  strike = Pose { beak: @before.place(spot), facing, tilt: -18.0 }
  poised = Pose { beak: strike.beak.plus(11.0 * facing, -6.0), facing }
  skid = Pose { beak: strike.beak.plus(3.0 * facing, 16.0), facing, tilt: -55.0 }
  [(0.35, poised), (0.5, strike), (0.8, if @beat.is_blunder() { skid } else { poised })]
}

fn Shot.threading(self, pass: Pass) -> List<Cue> {
  (left, right) = @before.ends(@beat.before, pass)
  reached = if @beat.action is :move(:miss_hole(_)) {
    right.plus(7.0, 9.0)
  } else {
    left.toward(right, if @beat.is_blunder() { 0.7 } else { 1.0 })
  }

  [
    (0.25, at_the_tray),
    (0.3, at_the_tray),
    (0.6, Pose { beak: left }),
    (0.8, Pose { beak: reached }),
  ]
}

fn Shot.tugging(self, pass: Pass, pull: Pull) -> List<Cue> {
  hole = @before.ends(@beat.before, pass).1
  (heave, recoil, tilt) = match pull {
    :too_weak => (5.0, 3.0, -10.0)
    :just_right => (14.0, 12.0, 0.0)
    :too_hard(_) => (24.0, 62.0, 75.0)
  }

  [
    (0.2, Pose { beak: hole }),
    (0.5, Pose { beak: hole.plus(heave, -3.0), tilt: -12.0 }),
    (0.75, Pose { beak: hole.plus(recoil, -recoil / 2.0), tilt }),
  ]
}

// The strand that's in the beak of whoever is sewing, and its path.
pub fn Shot.carried(self, time: F64) -> (Fiber, Text)? {
  if time >= @impact() { return none }
  (beak, seam) = ((@visitors_pose(time) else @pose(time)).beak, @beat.before)
  match @beat.action {
    :move(:thread(pass) | :miss_hole(pass)) if time > 0.6 =>
      (pass.strand.fiber, sagging(@pouch(time).ends(seam, pass).0, beak, 6.0))
    :move(:thread(pass) | :miss_hole(pass)) if time > 0.25 =>
      (pass.strand.fiber, dangling(beak, F64(pass.strand.length) * 0.7))
    :move(:tug(stitch, _)) if time > 0.2 => {
      pass = seam.stitches[stitch].pass
      (pass.strand.fiber, sagging(@pouch(time).ends(seam, pass).1, beak, 0.0))
    }
    else => none
  }
}
