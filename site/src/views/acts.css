.acts { display: flex; flex-wrap: wrap; gap: 4px; border: 0; box-shadow: none; padding: 0 }

.acts :global([role="tab"]) {
  display: grid;
  flex: none;
  gap: 0;
  align-content: center;
  justify-items: start;
  height: 46px;
  margin: 0;
  padding: 0 10px;
  border: 1px solid var(--line);
  border-radius: 9px;
  box-shadow: none;
  line-height: 1.25;
}

.acts :global([role="tab"][aria-selected="true"]) {
  background: var(--card);
  border-color: var(--foreground);
  box-shadow: inset 0 0 0 1px var(--foreground);
}

b { color: var(--foreground); font-weight: 600 }
small { font-weight: 400 }
small.success, small.danger { font-weight: 700 }
