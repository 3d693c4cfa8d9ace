/* No height here depends on what's drawn, so Wait and Undo stay under a finger that taps again.
   That goes for the advice below them too, since a page that gets shorter may slide down. */
.toolbar { display: grid; grid-template-columns: minmax(0, 1fr) auto; gap: 6px }
.routes { display: flex; gap: 4px; align-items: center; height: 2rem }
.tools { --gap: 0px }

.route {
  flex: 0 1 auto;
  gap: 4px;
  min-width: 0;
  padding: 0 8px 0 4px;
  background: transparent;
  box-shadow: none;
}

.route svg { flex: none; width: 26px; height: 26px }
.route small { color: var(--muted-foreground); font-variant-numeric: tabular-nums }

.route[aria-pressed="true"] {
  background: var(--card);
  border-color: var(--role);
  box-shadow: 0 0 0 1px var(--role);
}

/* Where there's too little room, the count goes below the name. */
.words { display: flex; flex-wrap: wrap; gap: 0 6px; align-items: baseline; min-width: 0 }
.words > * { max-width: 100%; overflow-x: clip; line-height: 1.1; text-overflow: ellipsis }

.last-word { display: flex; gap: 4px 16px; align-items: center; min-height: 48px }
.last-word button { flex: none }

#advice {
  display: grid;
  flex: auto;
  align-content: safe center;
  height: 2lh;
  margin: 0;
  overflow-y: auto;
}

/* A touch screen has larger buttons, and larger words, which is why the widths below are in ems. */
@media (pointer: coarse) {
  .routes { height: 2.75rem }
  #advice { height: 3lh }
}

@container (width < 40em) {
  .toolbar { grid-template-columns: minmax(0, 1fr) }
  #advice { height: 3lh }
}

@container (width < 34em) {
  .last-word { flex-direction: column; align-items: stretch }
}

@container (width < 26.5em) {
  .words { flex-direction: column }
}

@container (width < 21.25em) {
  .route { padding-inline: 2px 5px }
  #advice { height: 4lh }
}
