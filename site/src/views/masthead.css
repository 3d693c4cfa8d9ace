header { display: flex; flex-wrap: wrap; gap: 0 12px; align-items: center; min-height: 56px }
h1 { margin: 0 auto 0 0; font-size: 1.6rem }
nav { display: flex; align-items: center }
#tally { display: flex; gap: 6px; align-items: center; color: var(--muted-foreground) }

@media (max-width: 1100px) {
  header { column-gap: 4px }
  header > .ghost { padding-inline: 4px }
}

@media (max-width: 640px) {
  h1 { width: 100%; margin-top: 10px; font-size: 1.35rem }
  nav { margin-right: auto; order: 1 }
  header > :not(h1, nav) { order: 2 }
  header > .ghost { font-size: 0.85rem }
  header > a { order: 3 }
  header > a :global(svg) { display: none }
}
