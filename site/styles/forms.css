dialog h2 { margin: 0 }

.pair { display: grid; grid-template-columns: 1fr 1fr; gap: 0.75rem; align-items: end }
.pair input, .pair select { min-width: 0; width: 100% }
dialog p { margin: 0 }

dialog.privilege-form { width: min(56rem, 100vw - 1.5rem); max-width: none }
.privilege-form form { max-width: none; gap: 0.75rem }

.condition-fields, .condition-fields span {
  display: flex;
  flex-wrap: wrap;
  align-items: center;
  gap: 0.4rem;
}

.condition-fields { padding: 0.6rem; border-radius: var(--radius); background: var(--paper) }
.condition-fields input { width: 4rem; text-align: right }
.condition-fields select { width: auto }

.rules {
  margin: 0;
  padding: 0;
  list-style: none;
  outline: none;
}

.rules > li {
  display: flex;
  align-items: start;
  gap: 0.15rem;
  padding-block: 0.75rem;
  border-top: 1px solid var(--border);
}

.rules > li > div { flex: 1; min-width: 0; overflow-wrap: anywhere }
.rules h3 { display: inline; margin: 0 0.6rem 0 0; font-size: 1rem }
.rules ul { margin: 0.35rem 0 0; padding-left: 1.1rem; list-style: disc }

.weekdays {
  display: flex;
  flex-flow: row wrap;
  gap: 0.5rem 1rem;
  margin: 0;
}

@media (max-width: 30rem) {
  .privilege-form .pair { grid-template-columns: 1fr }
}
