// Plays a show in the garden. A show only retells what the game has already decided and saved, so
// it can be paused, skipped or interrupted without changing anything.
import ./rules/family { Bird }
import ./rules/materials { Leaf }
import ./rules/skills { Lesson }
import ./story/choreography { Shot }
import ./story/script { Beat }

const fast_forward = 3.0

pub data Show { lesson: Lesson, turn: Size, bird: Bird, leaf: Leaf, beats: List<Beat> }

pub var show: Show? = none
pub var beat: Size = 0
pub var time = 0.0
pub var is_paused = false
pub var is_fast = false

pub live shot = @show.map(it => Shot(it.beats, @beat))
pub live is_drill = @show?.lesson == Lesson.drill
pub live is_playing = @show is not none and @time < 1.0

// A finished drill leaves its leaf hanging, but the player has gone back to planning.
pub live has_the_floor = @is_playing or @show?.lesson == Lesson.nest

pub fn start(next: Show) {
  (@show, @beat, @time, @is_paused) = (next, 0, 0.0, false)

  // Scrolling to a drill would take "Practice" from under the pointer.
  if not @is_drill { raise_curtain() }
}

// This waits for any dialog to close, since that takes the page back to where it was opened.
action raise_curtain() {
  restart if running

  await next_draw()
  Window.focus("stage")
  Window.scroll_into_view("masthead")
  Window.scroll_into_view("stage")
}

pub fn close() { @show = none }

pub fn skip() {
  if @show is some(show) { (@beat, @time) = (show.beats.size - 1, 1.0) }
}

pub fn toggle_pause() { @is_paused = not @is_paused }

pub fn toggle_speed() { @is_fast = not @is_fast }

task run_clock {
  run while @is_playing and not @is_paused

  var last_frame = await Window.next_frame()
  loop {
    now = await Window.next_frame()

    // A hidden tab gets no frames, and shouldn't miss the show.
    seconds = min(now - last_frame, 250.0) / 1000.0
    last_frame = now
    advance(if @is_fast { seconds * fast_forward } else { seconds })
  }
}

fn advance(seconds: F64) {
  beat_count = @show?.beats.size else return
  length = @shot?.seconds() else return
  @time = min(@time + seconds / length, 1.0)
  if @time == 1.0 and @beat + 1 < beat_count { (@beat, @time) = (@beat + 1, 0.0) }
}
