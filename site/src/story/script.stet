// Retells a drill or a nest as a list of beats, for the page to play one after another.
import ../rules/drill { Drill }
import ../rules/materials { Fiber }
import ../rules/moves { Move }
import ../rules/nest { Nest, Outcome, Trial }
import ../rules/seam { Seam }

pub type Action = move(Move) | trial(Trial) | lay | ending(Outcome) | rest

// `weight` is each chick's in grams, and is none while they're eggs.
pub data Brood { count: Int = 0, weight: Int? = none }

pub data Beat { action: Action, before: Seam, after: Seam, brood: Brood }

type Script { seam: Seam, brood: Brood = Brood {}, beats: List<Beat> = [] }

fn Script.add(edit self, action: Action) {
  before = copy @seam
  match action {
    :move(move) => move.apply(edit @seam)
    :trial(trial) => for damage in trial.damage { @seam.suffer(damage) }
    :lay | :ending(_) | :rest => {}
  }

  @beats.push(Beat { action, before, after: @seam, brood: @brood })
}

pub fn of_drill(drill: Drill) -> List<Beat> {
  var script = Script { seam: drill.prepared }
  for move in drill.moves { script.add(:move(move)) }
  script.add(:rest)
  script.beats
}

pub fn of_nest(nest: Nest) -> List<Beat> {
  var script = Script { seam: Seam() }
  for move in nest.moves { script.add(:move(move)) }
  for trial in nest.trials {
    if trial.strain is :chicks(weight) { script.brood.weight = weight }
    script.add(:trial(trial))
    if trial.strain == :inspection and nest.eggs > 0 {
      script.brood.count = nest.eggs
      script.add(:lay)
    }
  }

  script.add(:ending(nest.outcome))
  script.beats
}

// Whether she made a move, and it went wrong.
pub fn Beat.is_blunder(self) -> Bool {
  :move(move) = @action else return false
  match move {
    :pierce(_) | :tug(_, :just_right) => false
    :thread(pass) => not @before.can_join(pass)
    else => true
  }
}

pub fn Beat.is_gust(self) -> Bool { @action is :trial(trial) and trial.strain == :gust }

pub fn Beat.outcome(self) -> Outcome? {
  if @action is :ending(outcome) { outcome } else { none }
}

// Each kind of fiber that she goes to the tray for in these beats.
pub fn fibers_fetched(beats: [Beat]) -> List<Fiber> {
  Fiber.all.filter(
    fiber => beats.any(
      beat => beat.action is :move(:thread(pass) | :miss_hole(pass)) and pass.strand.fiber == fiber
    )
  )
}
