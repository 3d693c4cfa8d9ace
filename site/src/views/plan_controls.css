.toolbar { --gap: 6px }
.tools { --gap: 0px }

.route { padding-inline: 6px 10px; background: transparent; box-shadow: none }
.route svg { width: 26px; height: 26px }
.route small { color: var(--muted-foreground); font-variant-numeric: tabular-nums }

.route[aria-pressed="true"] {
  background: var(--card);
  border-color: var(--role);
  box-shadow: 0 0 0 1px var(--role);
}

.last-word {
  display: flex;
  gap: 16px;
  align-items: center;
  justify-content: space-between;
  min-height: 48px;
}

.last-word p { margin: 0 }
.last-word button { flex: none }
