/* It shares a cell with the tank, which grows to hold it on a phone. */
.ending {
  position: relative;
  display: grid;
  place-content: center;
  justify-items: center;
  gap: 0.8rem;
  padding: 1rem;
  background: radial-gradient(rgb(4 12 28 / 0.88), rgb(4 12 28 / 0.4));
  text-align: center;
}

h2 { margin: 0; font-size: clamp(1.3rem, 3.4vw, 2.4rem) }
p { max-width: 28rem; margin: 0 }
.award { color: var(--gold); font: 1.2rem/1.3 var(--font-heading) }
