.cook-notice {
  display: grid;
  grid-template-columns: auto 1fr auto;
  gap: 0 10px;
  align-items: center;
  padding: 5px 12px;
  border-radius: 9px;
  background: var(--cook);
  color: white;
  line-height: 1.3;
}

.cook-notice > :global(svg) { grid-row: span 2; width: 30px; height: 30px }
b { grid-area: 1 / 2 }
.stand-in { visibility: hidden }
.stand-in::before { content: attr(data-words) }
small { grid-column: span 2; color: inherit }

.footsteps { display: flex; gap: 3px }
.footsteps i { width: 12px; height: 16px; border: 2px solid #ffd23f; border-radius: 6px }
.footsteps .left { background: #ffd23f }

@media (max-width: 640px) {
  .cook-notice { column-gap: 8px; padding-inline: 8px }
  .footsteps i { width: 8px }
}
