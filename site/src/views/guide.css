.guide { width: 42rem; max-width: calc(100vw - 1rem) }
header { display: flex; flex-wrap: wrap; align-items: center; justify-content: space-between; gap: 0.5rem }
h2 { margin: 0; font-size: 1.6rem }
h3 { font-size: 1.2rem }
.terms { display: grid; grid-template-columns: 5rem 1fr; gap: 0.35rem 0.6rem; align-items: baseline }
dt { font-weight: 600 }
dd { margin: 0 }
