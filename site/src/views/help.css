.introduction { padding: 0 4px 2px }
h2 { margin: 0 0 2px; font-family: var(--font-heading); font-size: 1.35rem }
.introduction p { margin: 0; line-height: 1.4 }

.legend {
  display: grid;
  grid-template-columns: 1fr 1fr;
  gap: 5px 10px;
  margin: 0;
  padding: 0 4px;
  list-style: none;
  font-size: 0.84rem;
  line-height: 1.2;
}

.legend li { display: flex; gap: 7px; align-items: center; margin: 0 }
.legend svg { flex: none; width: 24px; border-radius: 4px; background: #fbf3df }

.help { width: min(46rem, 100% - 24px); max-width: none }
.help header { display: flex; align-items: center; justify-content: space-between }
.help h3 { margin: 14px 0 4px }
.help :is(ol, ul) { margin: 4px 0; padding-left: 22px }
.help li { margin: 3px 0 }
.keys { display: grid; grid-template-columns: repeat(auto-fit, minmax(240px, 1fr)); gap: 0 32px }

@media (max-width: 1000px) {
  .introduction { order: -1 }
}
