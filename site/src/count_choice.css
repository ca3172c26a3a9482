.outcome { display: flex; align-items: center; gap: .25rem; font-weight: 500 }
