/* Some browsers report no press on a disabled button, and the survey has to hear an early one. */
button:disabled { pointer-events: none }
