.plan { margin: 0; padding: 3px; border: 3px double var(--ink); background: #fbf5e4 }

/* The plan can fill the guidebook, so a finger has to be able to scroll past it. */
svg { display: block; width: 100%; height: auto; cursor: crosshair; user-select: none; touch-action: pan-y }
svg * { pointer-events: none }
text { text-anchor: middle; font-size: 0.8px; text-rendering: geometricPrecision }

.squares { stroke: #e6d9ba; stroke-width: 0.04 }
.compass { fill: #b5a17a }
.cursor { fill: #ffd66b66; stroke: var(--crimson); stroke-width: 0.12 }

/* As in an old guidebook, the stonework is tinted by its use. */
.part, .label, .numeral { --tint: #6b5d4d; --lettering: #fff9e8 }
.yard { --tint: #eadcb4; --lettering: var(--ink) }
.great_tower, .tower, .turret, .wizards_tower, .lighthouse { --tint: #3f5f80 }
.great_gatehouse, .gatehouse, .keep, .palace { --tint: #9c3b2e }
.forebuilding, .great_hall, .stables, .windmill { --tint: #946421 }
.chapel, .cloister, .stone_circle { --tint: #6c4d7d }
.curtain_wall { --tint: #4d5c53 }
.postern { --tint: #e0a458; --lettering: var(--ink) }
.bailey, .orchard, .herb_garden, .secret_garden { --tint: #cbdca6 }
.moat { --tint: #b3d8de }

.fill { fill: var(--tint) }
.outline { fill: none; stroke: var(--ink); stroke-width: 0.08; stroke-linecap: square }
.opening { fill: #e3c5a8 }
.plate { fill: color-mix(in srgb, var(--tint), var(--ink) 45%) }
.consulted .fill { fill: color-mix(in srgb, var(--tint), #f0a800 55%) }
.label { fill: var(--lettering); font-weight: 700 }
.label.yard { font-style: italic }

.note { margin: 1rem 0; font-style: italic; text-align: center; color: var(--faded) }
.key { margin: 0.75rem 0 0; padding: 0; list-style: none }
.key li { display: grid; grid-template-columns: 1.5rem 1fr auto; gap: 0 0.6rem; margin: 0; padding: 0.35rem 0.4rem; border-radius: 4px }
.key li:hover, .key .pointed { background: #e9d9ae }
.key small { grid-column: 2 / -1; font-style: italic; line-height: 1.25; color: var(--faded) }
.size { font-size: 0.85rem; color: var(--faded) }

.numeral {
  display: grid;
  place-items: center;
  height: 1.5rem;
  border: 1px solid var(--ink);
  border-radius: 50%;
  background: var(--tint);
  color: var(--lettering);
  font-size: 0.8rem;
  font-weight: 700;
}
