fieldset { display: grid; gap: 0.5rem; margin: 0; padding: 0; border: 0 }
legend { margin-bottom: 0.5rem; padding: 0 }

label {
  display: flex;
  align-items: start;
  gap: 0.7rem;
  width: auto;
  padding: 0.65rem 0.8rem;
  border: 1px solid var(--line);
  border-radius: 10px;
  cursor: pointer;
}

label:has(:checked) {
  border-color: hsl(var(--hue) 80% 70%);
  background: hsl(var(--hue) 80% 60% / 0.1);
}

strong { color: hsl(var(--hue) 85% 78%); font: 1.15rem/1.1 var(--font-heading) }
.about { display: grid; gap: 0.3rem; font-size: 0.85rem; font-weight: 400 }
.is-set { color: var(--gold) }
button { width: 100%; min-height: 2.75rem; margin-top: auto }
