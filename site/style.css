@import "stet/look";

@palette { color: #b8321f; gray: warm }

:root {
  --font-heading: "Iowan Old Style", "Palatino Linotype", Palatino, Georgia, "Liberation Serif", serif;
  --ink: #23262e;
  --paper: #f8f2e3;
  --red: #cf2f1b;
  --green: #1d7a4d;
  --rope: #1558d6;
  --anchor: #ffcf24;
}

/* Each cliff has its own rock and its own light. */
.cliff-0 { --rock: #b9b2a0; --sky: #6db4dd; --haze: #e4f1ee; --sea: #1c7f94; --turf: #6f9c48 }
.cliff-1 { --rock: #c8a98c; --sky: #86a9d4; --haze: #fde3c2; --sea: #2a7590; --turf: #809a45 }
.cliff-2 { --rock: #9aa4ab; --sky: #8497a8; --haze: #dde3e2; --sea: #35636e; --turf: #5b8552 }
.cliff-3 { --rock: #d0c09a; --sky: #3f9be0; --haze: #d6f0f7; --sea: #0f86a3; --turf: #76a63f }
.cliff-4 { --rock: #b99f9b; --sky: #6a68ab; --haze: #ffcf9e; --sea: #3d5387; --turf: #6f8149 }

/* An uncharted cliff has one of those lights, and may have another stone. */
.stone-1 { --rock: #d8d5c8; --turf: #7fa84f }
.stone-2 { --rock: #a3ab98; --turf: #57834a }
.stone-3 { --rock: #cfae7c; --turf: #8f9d48 }
.stone-4 { --rock: #a7a1b3; --turf: #64895a }
.stone-5 { --rock: #c4a79a; --turf: #79934c }
.stone-6 { --rock: #9fb0b3; --turf: #6a9a62 }

main {
  position: fixed;
  inset: 0;
  overflow: clip;
  color: var(--ink);
  outline: none;
}

/* If the browser took one finger to scroll, zoom or select, it would take all the others too. */
.climbing, .climbing * { touch-action: none }

@media (any-pointer: coarse) {
  .climbing { user-select: none; -webkit-user-select: none }
}

/* A finger gets 44 px of the ×, and the toast is no larger for it. */
@media (pointer: coarse) {
  .toast > .toast-dismiss { width: 44px; height: 44px; margin: calc(var(--control-height) / 2 - 22px) }
}

/* A toast's × does all that its other button would. */
.toast > button:not(.toast-dismiss), .toast > kbd { display: none }
