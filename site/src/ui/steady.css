.workshop {
  /* What the title takes up, with the space above and below it. */
  --masthead-room: 4.5rem;
  /* What the caption adds to the picture's height, with the stage's border. These two are only
     estimates, for when the stage is beside the panel and for when it's above it. */
  --caption-room-beside: 6rem;
  --caption-room-above: 5.5rem;
  /* The most that the stage's height can be. stage.css shrinks the picture to keep within it. */
  --stage-limit: 100svh;

  display: flex; flex-direction: column; gap: 1.25rem; outline: none;
}

@media (max-width: 58rem) {
  .workshop { gap: .75rem }
}

/* A window this tall can show the practice buttons and the masthead at once. */
@media (height >= 30rem) {
  .workshop { --stage-limit: calc(100svh - var(--masthead-room)) }
}

/* In a wide window, the stage is beside the panel, in a column no wider than the picture that will
   fit. It sticks to the top while the player scrolls down to the practice buttons. */
@media (width > 58rem), (width >= 40rem) and (orientation: landscape) {
  .workshop {
    --widest-picture: calc((var(--stage-limit) - var(--caption-room-beside)) * var(--picture-ratio));

    display: grid; grid-template-columns: minmax(0, max(18rem, var(--widest-picture))) minmax(min(25rem, 50%), 1fr);
  }
  .stage-holder > :global(*) { position: sticky; top: 0; z-index: 1; height: 100% }

  /* The stage would stop at the foot of its column, and leave the window if the buttons are near
     the top. So during a drill it has a window's height more to travel. These two rules cancel out
     in the layout, so nothing else moves. */
  .follows-window > :global(*) { margin-bottom: -100svh }
  .follows-window::after { content: ""; display: block; height: 100svh }
}

/* In a narrow window that's tall enough for both, the stage sticks above the panel, and leaves a
   third of the window for the buttons. In any other, it scrolls away. */
@media (width <= 58rem) and (orientation: portrait) and (height >= 34rem), (width < 40rem) and (height >= 34rem) {
  .workshop {
    --stage-limit: 65svh;
    --stage-height: min(100vw / (var(--picture-ratio)) + var(--caption-room-above), var(--stage-limit));
  }
  .stage-holder { position: sticky; top: 0; z-index: 1 }

  /* A button that gets the keyboard's focus is scrolled out from behind the stage. */
  .stage-holder + :global(*) :global(button:not(dialog *)) { scroll-margin-top: var(--stage-height) }
}

/* The words wrap at their block's whole width, but take none of that from what follows. */
.room { float: left; flex: none; width: 100%; margin-right: -100%; visibility: hidden }
.room::before { content: attr(data-words) }

/* A warning that a drill has cleared still takes up its room. */
.cleared { visibility: hidden }
