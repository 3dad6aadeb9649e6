main {
  display: grid;
  grid-template: auto 1fr / 100%;
  min-height: 100dvh;
}

header { padding: 0.6rem 1.25rem }
h1 { font-size: 1.5rem; font-style: italic; font-weight: 500 }

/* The board is as large as will fit without scrolling. */
.stage {
  position: relative;
  place-self: center;
  width: min(100%, (100dvh - 3.75rem) * 1280 / 730);
}
