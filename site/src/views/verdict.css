/* It stays in view while the habits above it are tried. */
.verdict {
  position: sticky;
  bottom: 8px;
  display: flex;
  gap: 6px;
  align-items: center;
  min-height: 52px;
  margin-top: 3px;
  padding: 6px 12px;
  border-radius: 8px;
  background: #0f2650;
}

p { flex: 1; margin: 0; font-size: 0.9rem; line-height: 1.35 }

button {
  flex: none;
  border: 1px solid rgb(255 255 255 / 0.45);
  background: transparent;
  color: white;
}

button:hover { background: #2a549b }
