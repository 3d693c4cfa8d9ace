.timeline { display: flex; flex-wrap: wrap; gap: 4px 0 }

.column { display: grid; grid-template-rows: 15px; grid-auto-rows: 22px; gap: 2px; place-items: center; width: 28px; min-height: 0; padding: 2px 0; border-radius: 6px; font-size: 0.72rem; color: var(--muted-foreground) }
.legend { width: 42px; justify-items: start }
.column[aria-current] { background: var(--card); box-shadow: 0 0 0 2px var(--foreground); color: var(--foreground); font-weight: 700; z-index: 1 }

.glyph { display: grid; place-items: center; width: 22px; height: 22px; border-radius: 50%; font-size: 14px }
.real { color: var(--cat-text) }
.real.noticing { background: #ffd23f; color: #4a2400 }

.caption { display: flex; gap: 12px; align-items: center; min-height: 44px }
.caption p { flex: 1; margin: 0; line-height: 1.35 }
.transport { display: flex; gap: 2px }
