.verdict { display: flex; gap: 6px; align-items: center; min-height: 52px; margin-top: 3px; padding: 6px 12px; border-radius: 8px; background: rgb(6 20 48 / 0.5) }
p { flex: 1; margin: 0; font-size: 0.9rem; line-height: 1.35 }
button { flex: none; border: 1px solid rgb(255 255 255 / 0.45); background: transparent; color: white }
button:hover { background: #2a549b }
