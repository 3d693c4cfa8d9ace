.ending {
  display: flex;
  gap: 14px;
  align-items: center;
  padding: 14px 16px;
  border: 2px solid var(--line);
  border-radius: 16px;
  background: var(--card);
}

.won { border-color: #d9a514; background: light-dark(#fff3c4, #43340d) }

div { flex: 1 }
svg { flex: none; width: 44px; filter: grayscale(1); rotate: 70deg }
.won svg { filter: none; rotate: 0deg; transform-origin: 50% 20% }
h2 { margin: 0 0 2px; font-family: var(--font-heading); font-size: 1.35rem }
p { margin: 0; line-height: 1.35 }

@media (prefers-reduced-motion: no-preference) {
  .won svg { animation: ring 280ms ease-in-out 8 alternate }
}

@keyframes ring { from { rotate: -20deg } to { rotate: 20deg } }
