.totals > div { padding-top: 0; border-top: 0 }
.totals dd:first-of-type { font-size: 1.5rem }

.note { display: inline-flex; align-items: center; gap: 0.5rem }
.note .badge { margin: 0 }

.transfer p { flex: 1 1 20rem; margin: 0 }
