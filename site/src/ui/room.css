/* It wraps at the block's whole width, but takes none of that from what follows. */
.room { float: left; flex: none; width: 100%; margin-right: -100%; visibility: hidden }
.room::before { content: attr(data-words) }
