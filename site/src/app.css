.page {
  /* All that's above and below the board in a replay, whose controls are the tallest: the masthead
     (56px), the tabs (46), the timeline (67), the caption (44), three gaps (8 each) and the page's
     padding (12), with 3px to spare. */
  --around-board: calc(252px + var(--notice-height, 0px));
  /* The board is as large as it can be with its controls still on the screen. */
  --stage-width: clamp(620px, (100dvh - var(--around-board)) * var(--board-shape), 980px);

  box-sizing: content-box;
  max-width: calc(var(--stage-width) + 28px + 460px);
  margin-inline: auto;
  padding: 0 20px 12px;
}

/* The cook's notice takes about 46px, and another gap. */
.page.cooks { --notice-height: 54px; --wall: var(--cook); --skirting: #083a3f }

main {
  display: grid;
  grid-template-columns: minmax(0, var(--stage-width)) minmax(380px, 1fr);
  gap: 28px;
  align-items: start;
}

.stage {
  container-type: inline-size;
  display: grid;
  grid-template-columns: minmax(0, 1fr);
  gap: 8px;
  padding: 0;
}

aside { display: grid; gap: 10px }

@media (max-width: 1000px) {
  .page { max-width: 760px; padding-inline: 10px }
  main { grid-template-columns: minmax(0, 1fr); gap: 12px }
  aside { display: contents }
}
