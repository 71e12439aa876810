.lanes {
  --name-width: 10rem;
  --least-width: 2px;
  position: relative;
  isolation: isolate;
  display: grid;
  gap: 0.375rem;
  direction: ltr;
}

.lane {
  display: grid;
  grid-template-columns: var(--name-width) minmax(0, 1fr);
  align-items: center;
}

.lane-name { display: flex; align-items: center; gap: 0.5rem; padding-right: 0.75rem }
.lane-name > span { overflow: hidden; text-overflow: ellipsis; white-space: nowrap }

.track {
  position: relative;
  height: var(--lane-height, 1.625rem);
  overflow: hidden;
  border-radius: 3px;
  background: var(--track, var(--muted));
  print-color-adjust: exact;
}

/* A bar has no padding or border, so its width is exact. But even one frame has to show, so a bar
   has a least width, and all of that stays inside the track. */
.bar {
  position: absolute;
  inset-block: 0;
  left: min(var(--left), 100% - var(--least-width));
  min-width: var(--least-width);
  display: flex;
  align-items: center;
  container-type: inline-size;
  background: var(--bar, var(--primary-text));
  color: var(--background);
  font-size: 0.75rem;
  font-weight: 600;
}

/* The marker passes behind a bar that it would hide. */
.bar.short { z-index: 1 }

.bar span { padding-inline: 0.375rem; overflow: hidden; text-overflow: ellipsis; white-space: nowrap }
@container (max-width: 3.25rem) { .bar span { display: none } }

.ruler { --track: none; --lane-height: 1.25rem; color: var(--muted-foreground); font-size: 0.75rem }
.tick { position: absolute; inset-block: 0; padding-left: 0.25rem; border-left: 1px solid var(--input) }

.over-tracks { position: absolute; inset: 0 0 -0.25rem var(--name-width); pointer-events: none }

.marker {
  position: absolute;
  inset-block: 0;
  border-left: 2px solid #fbbf24;
  background: #fbbf2440;
}

.marker::before {
  content: "";
  position: absolute;
  left: -7px;
  border: 6px solid transparent;
  border-top: 8px solid #fbbf24;
}

@media (max-width: 40rem) {
  .lanes { --name-width: 0rem }
  .lane { grid-template-columns: minmax(0, 1fr) }
  .ruler .lane-name, .tick:nth-child(even), .tick:not(:first-child):last-child { display: none }
}
