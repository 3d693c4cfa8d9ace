@import "stet/look";

@palette { color: #a8431f; gray: warm }

:root {
  --font-heading: "Iowan Old Style", "Palatino Linotype", Palatino, Georgia, "Liberation Serif", serif;
  --paper: light-dark(#f7efdd, #201913);
  --line: light-dark(#dccba6, #4a3b2d);
  --model-text: light-dark(#2150a3, #9cc0ff);
  --wrong-text: light-dark(#b3202c, #ff9d94);
  --cook: #0f5c63;
  --cat-text: light-dark(#9a4a10, #f0a860);
  /* The board's width over its height. They're `width` and `height` in src/views/geometry.stet. */
  --board-shape: 992 / 792;
}

html, body { background: var(--paper) }

#board {
  display: block;
  width: 100%;
  /* A swipe on the board draws. So it's 88px shorter than the screen, and however the page is
     scrolled, there's 44px above it or below it for a swipe that scrolls. */
  max-width: calc((100svh - 88px) * var(--board-shape));
  margin-inline: auto;
  border-radius: 16px;
  user-select: none;
}

#board:focus:not(:focus-visible) { outline: none }
