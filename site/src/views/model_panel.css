.blueprint {
  --ground: #1c3f7a;
  --ruling: rgb(255 255 255 / 0.05);

  display: grid;
  gap: 9px;
  padding: 14px 16px 16px;
  border-radius: 16px;
  color: #eaf2ff;
  background:
    linear-gradient(var(--ruling) 1px, transparent 1px) 0 0 / 20px 20px,
    linear-gradient(90deg, var(--ruling) 1px, transparent 1px) 0 0 / 20px 20px,
    var(--ground);
}

.blueprint :focus-visible { outline: 2px solid #ffd23f; outline-offset: 2px }

header { display: flex; gap: 12px; align-items: baseline; justify-content: space-between }
h2 { margin: 0; color: inherit; font-family: var(--font-heading); font-size: 1.35rem }

.habit p { margin: 0 0 4px; color: #c5d8f7; font-size: 0.84rem; line-height: 1.3 }
.habit b { margin-right: 4px; color: white; font-size: 0.92rem }

.choices { display: grid; grid-template-columns: repeat(4, minmax(0, 1fr)); gap: 6px }

.choice {
  position: relative;
  display: grid;
  gap: 0;
  justify-items: center;
  padding: 3px 2px;
  border: 1px solid rgb(255 255 255 / 0.3);
  border-radius: 8px;
  background: var(--ground);
  color: inherit;
  font-size: 0.8rem;
  line-height: 1.3;
}

.choice[aria-disabled="true"] { opacity: 1 }
.choice[aria-disabled="false"]:hover { --ground: #2a549b }
.choices .choice[aria-pressed="true"] { --ground: #f2f7ff; color: #16356a; font-weight: 700 }

#suspects { margin: 0; color: #ffd23f; font-size: 0.9rem; font-weight: 600 }

.choice:has(.hers) { border-color: #ffab52; box-shadow: 0 0 0 2px #ffab52 }

.hers {
  position: absolute;
  top: -1px;
  right: -1px;
  padding: 0 5px;
  border-radius: 0 7px;
  background: #ffab52;
  color: #3d1c00;
  font-size: 0.7rem;
  font-weight: 700;
}
