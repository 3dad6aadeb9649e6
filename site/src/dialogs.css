dialog { width: min(36rem, 100vw - 1.5rem); color: var(--cream); background: #221a42; border: 1px solid #f0c05a55 }
dialog::backdrop { background: #0b081a99; backdrop-filter: none }
h2 { font-size: 1.8rem; font-style: italic; font-weight: 500 }

.rules { display: grid; grid-template-columns: auto 1fr; gap: 0.7rem 1rem; align-items: baseline }
.rules dt { color: var(--brass); font: italic 1.15rem var(--font-heading) }
.rules dd { margin: 0 }
