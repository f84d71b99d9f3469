.patrol { gap: 4px }
.recall { justify-self: start; margin-top: 4px }
