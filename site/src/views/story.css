header { display: flex; align-items: center; justify-content: space-between }
section { padding-left: 0.9rem; border-left: 2px solid var(--line) }
section:last-child { border-color: var(--gold) }
h3 { margin: 0 0 0.2rem; color: var(--gold); font-size: 1.1rem; font-style: italic }
p { color: #d3deec; font: 1.02rem/1.55 var(--font-heading) }
