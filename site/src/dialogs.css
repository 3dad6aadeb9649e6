.rules { display: grid; grid-template-columns: auto 1fr; gap: 0.7rem 1rem; align-items: baseline }
.rules dt { color: var(--brass); font: italic 1.15rem var(--font-heading) }
.rules dd { margin: 0 }
