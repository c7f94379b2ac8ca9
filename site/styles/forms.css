dialog h2 { margin: 0 }

.pair { display: grid; grid-template-columns: 1fr 1fr; gap: 0.75rem }
.pair input, .pair select { min-width: 0; width: 100% }
