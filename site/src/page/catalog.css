.catalog { margin: 0; padding: 0; list-style: none }
.catalog li { margin: 0 }

article { display: flex; gap: 0.8rem; align-items: center; padding: 0.6rem 0; border-bottom: 1px solid #d9c9a0 }
h3 { margin: 0; font-size: 1.1rem }
p { margin: 0.1rem 0 0; line-height: 1.25 }
.hint { font-style: italic }
.found .hint { font-size: 0.88rem; color: var(--faded) }
canvas { flex: none; width: 104px; height: 104px; border-radius: 4px; outline: 1px solid var(--ink) }

.undiscovered h3 { font-size: 0.72rem; letter-spacing: 0.14em; text-transform: uppercase; color: var(--crimson) }

.clue {
  display: flex;
  flex: none;
  flex-direction: column;
  gap: 0;
  align-items: center;
  justify-content: center;
  width: 4.2rem;
  height: 4.2rem;
  padding: 0;
  border: 1px dashed var(--faded);
  border-radius: 4px;
  background: #fbf5e4;
  color: var(--faded);
  line-height: 1.1;
}

.clue:hover { border-color: var(--crimson); color: var(--crimson) }
.clue b { font-size: 1.7rem }
.clue small { font-size: 0.8rem }
.clue svg { width: 100%; height: 100%; fill: #6b5d4d; stroke: #fbf5e4; stroke-width: 0.08 }
