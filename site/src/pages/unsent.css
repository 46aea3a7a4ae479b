p { align-self: center }

/* It's still there for a screen reader to watch, but takes no room from the button. */
p:empty { position: absolute }
