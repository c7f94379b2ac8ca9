.cards { display: grid; grid-template-columns: repeat(auto-fit, minmax(min(24rem, 100%), 1fr)); gap: 1.25rem; align-items: start }
.cards .card { --gap: 0.85rem }

.lead { font-size: 1rem }

.trips { margin: 0; padding: 0; list-style: none }
.trips > li { display: flex; align-items: center; gap: 0.9rem; padding-block: 0.55rem; border-top: 1px solid var(--border) }
.trips time { flex: 0 0 6.5rem; padding-left: 0.6rem; border-left: 4px solid var(--planned); font-weight: 600 }
.trips .sorties { display: grid; flex: 1 }

.gaps { display: block }
.gaps ul { margin: 0.25rem 0; padding-left: 1.1rem }

.weekend-card { --planned: var(--weekend) }
.weekend-picker { display: flex; align-items: center; gap: 0.15rem }
.weekend-picker select { width: auto; font-weight: 600 }

.needs { margin: 0; padding: 0; list-style: none }
.needs > li { display: grid; grid-template-columns: minmax(0, 2fr) minmax(0, 3fr); gap: 0.75rem; align-items: start; padding-block: 0.55rem; border-bottom: 1px solid var(--border) }
.needs label { font-weight: 600; overflow-wrap: anywhere }
.needs small { color: var(--muted-foreground) }
.needs .unwanted .lacking { opacity: 0.55 }
.lacking { display: grid; gap: 0.2rem }
.ready { display: flex; align-items: center; gap: 0.3rem; color: color-mix(in srgb, var(--current) 72%, var(--foreground)) }

.pencil-card { --planned: var(--pencil) }
.pencil-card .trips { outline: none }
.row-buttons { display: flex; align-items: center; gap: 0.15rem }
