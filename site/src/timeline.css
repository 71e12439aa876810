.piece-lane { --lane-height: 2rem; --track: none }

.piece-lane .piece-bar {
  --bar: color-mix(in srgb, var(--primary) 45%, var(--card));
  color: var(--foreground);
  box-shadow: inset -1px 0 var(--card), inset 1px 0 var(--card);
}

/* A fast cut's pieces are all short, and would hide the marker from end to end. */
.piece-lane .bar.short { z-index: auto }

.piece-lane .black { --bar: #000 }

/* A wedge, for the take that's fading out. */
.dissolve-bar { --bar: linear-gradient(to top right, #fff6 50%, transparent 50%) }

.use-lane, .cleared {
  --lane-height: 2.5rem;
  --track: color-mix(in srgb, var(--cleared) 30%, var(--card));
  font-weight: 600;
}

/* The stripes are for those who can't tell red from green. */
.uncleared {
  --least-width: 4px;
  --bar: repeating-linear-gradient(135deg, transparent 0 6px, #0002 6px 12px) var(--uncleared);
}

.legend { font-size: 0.8125rem }
.legend span { display: flex; align-items: center; gap: 0.375rem }
.legend i { width: 1.25rem; height: 0.75rem; border-radius: 2px; background: var(--bar, var(--track)) }
