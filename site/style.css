@import "stet/look";

@palette { color: #f0c05a; gray: cool }

:root {
  --font-heading: "Iowan Old Style", Palatino, Georgia, "Liberation Serif", serif;
  color-scheme: dark;
  --radius: 12px;
  --night: #130f26;
  --velvet: #2b2152;
  --sheet: #221a42;
  --cream: #f7eedb;
  --dim: #b3a9d1;
  --brass: #f0c05a;
  --right: #7ff0b0;
  --wrong: #ff6b78;
}

main.dark {
  color: var(--cream);
  background: radial-gradient(ellipse 90% 80% at 50% 30%, var(--velvet), var(--night)) fixed var(--night);
}

dialog { width: min(36rem, 100vw - 1.5rem); color: var(--cream); background: var(--sheet); border: 1px solid #f0c05a55 }
dialog::backdrop { background: #0b081a99 }
dialog kbd { color: var(--cream); border-color: var(--dim) }
dialog h2 { font: italic 500 2rem var(--font-heading) }

/* A toast stays clear of the buttons at the foot of a dialog. */
.toasts { --toasts-inset: auto 1rem 5rem auto }

.calm { --mood: var(--cream) }
.good { --mood: var(--right) }
.hopeful { --mood: var(--brass) }
.bad { --mood: var(--wrong) }

/* Whatever belongs to a slide takes its metal, and whatever belongs to a bay takes its glow. */
.silver { --metal: #cdd8ee }
.gold { --metal: #f0c05a }
.copper { --metal: #ee8f66 }
.ember { --glow: #ff8a5c }
.ocean { --glow: #58b4ff }
.meadow { --glow: #72dd8e }
