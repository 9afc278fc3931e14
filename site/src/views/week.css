nav { display: flex; gap: 0.25rem }
button { flex-direction: column; gap: 0; width: 3.2rem; height: auto; padding: 0.25rem 0; line-height: 1.15 }
small { font-size: 0.7rem; color: inherit }

@media (max-width: 960px) {
  nav { order: 1; width: 100% }
  button { flex: 1; width: auto; min-width: 0 }
  #guest { min-width: 2.9rem }
}

@media (max-width: 360px) { nav:has(#guest) { gap: 0.1rem } }
