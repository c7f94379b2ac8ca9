.cards {
  display: grid;
  grid-template-columns: repeat(2, minmax(0, 1fr));
  gap: 1.25rem;
  align-items: start;
}

.cards > div.stack { --gap: 1.25rem }
.cards .card { --gap: 0.85rem }

.plans { grid-template-rows: auto 1fr }
.plans .weekend-card { grid-row: span 2 }

.lead { font-size: 1rem }

.trips { margin: 0; padding: 0; list-style: none }

.trips > li { padding-block: 0.55rem; border-top: 1px solid var(--border) }
.trip { display: flex; align-items: center; gap: 0.9rem }

.trips time {
  flex: 0 0 6.5rem;
  padding-left: 0.6rem;
  border-left: 4px solid var(--planned);
  font-weight: 600;
}

.trips .sorties { display: grid; flex: 1 }

.fallback {
  padding-left: 7.4rem;
  color: var(--muted-foreground);
  font-size: 0.85rem;
}

.gaps { display: block }
.gaps ul { margin: 0.25rem 0; padding-left: 1.1rem }

.weekend-card { --planned: var(--weekend) }
.weekend-picker { display: flex; align-items: center; gap: 0.15rem }
.weekend-picker select { width: auto; font-weight: 600 }

.needs { margin: 0; padding: 0; list-style: none }

.needs > li {
  display: grid;
  grid-template-columns: minmax(0, 2fr) minmax(0, 3fr);
  gap: 0.75rem;
  align-items: start;
  padding-block: 0.55rem;
  border-bottom: 1px solid var(--border);
}

.needs label { font-weight: 600; overflow-wrap: anywhere }
.needs small { color: var(--muted-foreground) }
.needs .unwanted .lacking { opacity: 0.55 }
.lacking { display: grid; gap: 0.2rem }

.ready {
  display: flex;
  align-items: center;
  gap: 0.3rem;
  color: color-mix(in srgb, var(--current) 72%, var(--foreground));
}

.pencil-card { --planned: var(--pencil) }
.pencil-card .trips { outline: none }

@media (max-width: 56rem) {
  .cards { grid-template: none / minmax(0, 1fr) }
  .plans .weekend-card { grid-row: auto }
}

@media (max-width: 30rem) {
  .trip { flex-wrap: wrap; gap: 0.15rem 0.5rem }
  .trips time { flex-basis: 100% }
  .trips .sorties, .fallback { padding-left: calc(0.6rem + 4px) }
  .needs > li { grid-template-columns: 1fr; gap: 0.15rem }
  .lacking { padding-left: 1.5rem }
  .weekend-picker, .weekend-picker select { flex: 1 }
}
