.pantry {
  display: flex;
  flex-wrap: wrap;
  justify-content: space-between;
  gap: 0.3rem 1rem;
  padding: 0.55rem 1rem;
  font-size: 0.88rem;
}

b { color: var(--foreground); font-weight: 600 }
.meals { display: flex; align-items: center; gap: 0.3rem }
.meals strong { margin-left: 0.3rem }
.meal { width: 0.85rem; height: 0.85rem; border: 1px solid #ffad7077; border-radius: 50% }
.stocked { background: #ffad70; box-shadow: 0 0 8px #ffad7088 }
