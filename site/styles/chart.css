/* Each lane has a label and a track. The backdrop lies behind all of the tracks, so that its
   months line up with their bars. */
.chart { --label-width: 17rem; padding: 1rem 1.25rem }
.plot { position: relative; padding-top: 3rem }
.plot ul { margin: 0; padding: 0; list-style: none }

.stretch { position: absolute; inset-block: 0; box-sizing: border-box }

.backdrop {
  position: absolute;
  inset: 0 0 0 var(--label-width);
  font-size: 0.75rem;
  pointer-events: none;
}

.month {
  top: 1.6rem;
  padding: 0.2rem 0 0 0.35rem;
  border-left: 1px solid var(--border);
  color: var(--muted-foreground);
  white-space: nowrap;
}

.month small { margin-left: 0.25rem; font-size: inherit; font-weight: 600 }

.season {
  border-radius: 6px 6px 0 0;
  background: light-dark(#fff6dc, #1d2c3d);
  color: light-dark(#7a5a00, #e9c258);
  font-weight: 600;
  line-height: 1.5rem;
  text-align: center;
}

.past {
  z-index: 2;
  top: 1.5rem;
  border-right: 2px solid var(--foreground);
  background: linear-gradient(transparent 1.6rem, color-mix(in srgb, var(--sheet) 55%, transparent) 0);
}

.past span {
  position: absolute;
  right: -1px;
  bottom: 100%;
  padding: 0.1rem 0.5rem;
  border-radius: 1rem;
  background: var(--foreground);
  color: var(--sheet);
  font-weight: 600;
  translate: 50%;
}

.day-off { background: color-mix(in srgb, var(--foreground) 16%, transparent) }
.backdrop .day-off { z-index: 2; top: 3rem; min-width: 2px }

.weekend { background: var(--weekend) }

.backdrop .weekend {
  z-index: 2;
  top: 3rem;
  min-width: 3px;
  opacity: 0.75;
}

.picker {
  position: absolute;
  inset: 0 0 0 var(--label-width);
  z-index: 2;
  cursor: pointer;
}

.lane {
  position: relative;
  display: grid;
  grid-template-columns: var(--label-width) 1fr;
  align-items: center;
}

.lane-label {
  display: grid;
  min-width: 0;
  padding: 0.6rem 0.75rem 0.6rem 0;
  overflow-wrap: anywhere;
  text-align: left;
}

.track { position: relative; height: 1.6rem }

.privilege { position: relative; border-top: 1px solid var(--border) }
[data-status="current"] { --tone: var(--current) }
[data-status="closing"] { --tone: var(--closing) }
[data-status="lapsed"] { --tone: var(--lapsed) }

.verdict {
  color: color-mix(in srgb, var(--tone) 72%, var(--foreground));
  font-size: 0.82rem;
  font-weight: 500;
}

.bar, .key { border-radius: 4px; transition: width 0.35s }
.bar.flown, .key.flown { background: var(--tone) }

.bar.planned, .key.planned {
  border: 1.5px solid var(--planned);
  background: repeating-linear-gradient(-55deg, color-mix(in srgb, var(--planned) 28%, var(--sheet)) 0 3px, var(--sheet) 3px 7px);
}

.bar.pencilled, .key.pencilled {
  border: 1.5px solid var(--pencil);
  background: repeating-linear-gradient(55deg, color-mix(in srgb, var(--pencil) 55%, var(--sheet)) 0 1.5px, var(--sheet) 1.5px 4px);
}

button.lane-label {
  grid-template-columns: 1.35rem 1fr;
  gap: 0;
  width: 100%;
  height: auto;
  justify-items: start;
  align-items: center;
  white-space: normal;
}

button.lane-label svg {
  grid-row: span 2;
  color: var(--muted-foreground);
  transition: rotate 0.15s;
}

button.lane-label[aria-expanded="true"] svg { rotate: 90deg }

.condition { padding-block: 0.35rem }
.condition:last-child { padding-bottom: 0.9rem }
.condition .lane-label, .also-needs .lane-label { padding-left: 1.35rem; font-size: 0.85rem }
.condition .lane-label small { color: var(--muted-foreground) }
.condition .track { height: 3.4rem; margin-top: 0.6rem }

.condition svg {
  display: block;
  width: 100%;
  height: 100%;
  overflow: visible;
}

.condition svg * { vector-effect: non-scaling-stroke; stroke-width: 1.5 }

.condition .logged {
  fill: color-mix(in srgb, var(--tone) 24%, transparent);
  stroke: var(--tone);
}

.condition .hoped-for { fill: none; stroke: var(--planned) }
.condition line.minimum { stroke: var(--foreground); stroke-width: 1; stroke-dasharray: 3 4 }

.condition small.minimum {
  position: absolute;
  right: 0;
  padding-left: 0.3rem;
  background: var(--sheet);
  font-size: 0.72rem;
  line-height: 1.2;
  translate: 0 50%;
}

/* Each day's flying is a stick, whose height follows the time in the air. */
.flights .track { height: 3rem; align-self: end }

.stick {
  position: absolute;
  bottom: 0;
  z-index: 3;
  box-sizing: border-box;
  width: 6px;
  border-radius: 3px 3px 0 0;
  translate: -2px;
}

.stick.flown { background: var(--current) }
.stick.pencilled { background: var(--pencil) }
.stick.planned { background: var(--planned) }

.legend {
  display: flex;
  flex-wrap: wrap;
  align-items: center;
  gap: 0.4rem 1.5rem;
  padding-top: 0.75rem;
  border-top: 1px solid var(--border);
  color: var(--muted-foreground);
  font-size: 0.82rem;
  --tone: var(--current);
}

.legend > * {
  display: flex;
  align-items: center;
  gap: 0.45rem;
  color: inherit;
  font-size: inherit;
  font-weight: 400;
}

.legend .weekend { width: 5px; border-radius: 0 }
.legend input { margin: 0 }

:where(.legend) i {
  flex: none;
  box-sizing: border-box;
  width: 1.6rem;
  height: 0.85rem;
}

@media (prefers-reduced-motion: reduce) {
  .bar { transition: none }
}

@media (max-width: 52rem) {
  .chart { --label-width: 0px; padding: 0.75rem }
  .lane { grid-template-columns: 1fr; padding-bottom: 0.6rem }

  .lane-label {
    z-index: 3;
    margin-block: 0.4rem 0.3rem;
    padding: 0.1rem 0.4rem 0.1rem 0;
    background: var(--sheet);
  }

  button.lane-label { background: var(--sheet) }
  .flights { padding-bottom: 0 }
  .flights .lane-label { display: none }
  .month { padding-left: 0.1rem; font-size: 0.62rem }
  .month small { display: none }
}
