.guide { width: 42rem; max-width: calc(100vw - 1rem) }
h2 { font-size: 1.6rem; outline: none }
h3 { font-size: 1.2rem }
.terms { display: grid; grid-template-columns: 5rem 1fr; gap: 0.35rem 0.6rem }
dt { font-weight: 600 }
dd { margin: 0 }
