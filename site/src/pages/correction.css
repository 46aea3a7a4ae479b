p { align-self: center }
