.ending {
  position: absolute;
  inset: 0;
  display: grid;
  place-content: center;
  justify-items: center;
  gap: 0.8rem;
  padding: 1rem;
  background: radial-gradient(rgb(4 12 28 / 0.88), rgb(4 12 28 / 0.4));
  text-align: center;
}

h2 { margin: 0; font-size: clamp(1.3rem, 3.4vw, 2.4rem) }
p { max-width: 28rem; margin: 0 }
