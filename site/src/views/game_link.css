.game-link { display: flex; gap: 12px; align-items: center; justify-content: space-between }
.game-link small { padding-left: 4px }
.game-link button { flex: none }

.by-hand :is(h2, p) { margin: 0 }
.by-hand textarea { font-family: monospace; word-break: break-all; resize: none }
