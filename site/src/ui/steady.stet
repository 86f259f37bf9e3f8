// A morning can't be taken back, so a drill mustn't move "Practice" from under the pointer. There
// are three ways that it could, and this file has a view for each: by scrolling to the picture, by
// rewording something above the buttons, and by clearing a warning.
import ../play
import ../theater

// A drill doesn't scroll the page to the stage, so this keeps the stage in sight instead.
pub view Workshop(stage: view(), children: view()) {
  <div class="workshop" tabindex="-1">
    <div class="stage-holder" class.follows-window={theater.is_drill and theater.is_playing}>
      stage()
    </div>
    children()
  </div>
}

// Drawn first in a block of text, this keeps the block tall enough for these words, unseen. Any
// words above the buttons that a drill can change need one for each wording that may be longest.
pub view RoomFor(words: Str) {
  <span class="room" data-words={words}></span>
}

var keeps_warnings_room = false

// A drill saves the game, which clears the warning, so this is called just before one.
pub fn keep_warnings_room() {
  if play.is_unreadable { @keeps_warnings_room = true }
}

// The room is given up when the stage is cleared, as it is once the season is over.
task give_up_warnings_room {
  run while @keeps_warnings_room and theater.show is none

  @keeps_warnings_room = false
}

pub view UnreadableWarning() {
  if play.is_unreadable or @keeps_warnings_room {
    <p class="alert warning" class.cleared={not play.is_unreadable} role="alert">
      "Your saved game couldn’t be read, so this is a new one."
    </p>
  }
}
