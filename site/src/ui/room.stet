// Words that a drill changes mustn't push the practice buttons from under the pointer.

// Drawn first in a block of text, this keeps the block tall enough for these words, unseen.
pub view RoomFor(words: Str) {
  <span class="room" data-words={words}></span>
}
