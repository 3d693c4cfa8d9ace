.timeline { display: flex; flex-wrap: wrap; gap: 4px 0 }

.column {
  display: grid;
  grid-template-rows: 15px 22px 22px;
  gap: 2px;
  place-items: center;
  width: 28px;
  min-height: 0;
  padding: 2px 0;
  border-radius: 6px;
  font-size: 0.72rem;
  color: var(--muted-foreground);
}

.legend { width: 42px; justify-items: start }

.column[aria-current] {
  background: var(--card);
  box-shadow: 0 0 0 2px var(--foreground);
  color: var(--foreground);
  font-weight: 700;
  z-index: 1;
}

.glyph {
  display: grid;
  place-items: center;
  width: 22px;
  height: 22px;
  border-radius: 50%;
  font-size: 14px;
}

.real { color: var(--cat-text) }
.real.noticing { background: #ffd23f; color: #4a2400 }

.model { color: var(--model-text) }
.model.noticing { background: #bcd6ff; color: #16356a }

.column.wrong {
  background: light-dark(#ffdcd6, #5c1f1a);
  box-shadow: 0 0 0 2px var(--wrong-text);
  color: var(--wrong-text);
  font-weight: 700;
}

.caption { display: flex; gap: 12px; align-items: center; min-height: 44px }
.lines { flex: 1 }
.lines p { margin: 0; line-height: 1.35 }
#model-caption { color: var(--model-text) }
#model-caption.wrong { color: var(--wrong-text); font-weight: 600 }
.transport { display: flex; gap: 2px }
