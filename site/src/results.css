.gallery { display: flex; flex-wrap: wrap; justify-content: center }
.gallery svg { width: max(20%, 6rem); height: auto }

dl { display: flex; justify-content: space-evenly }
dt { color: var(--dim) }
dd { margin: 0; color: var(--brass); font-size: 1.7rem; font-weight: 700 }
footer { justify-content: center }
