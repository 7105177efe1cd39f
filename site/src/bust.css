/* Chromium's automatic dark mode takes a small drawing for an icon, and turns its dark parts light.
   This padding makes a cameo too tall for that, and takes up no room. */
.cameo { box-sizing: content-box; margin-top: -5rem; padding-top: 5rem; pointer-events: none; }
