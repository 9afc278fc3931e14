#commentary {
  display: grid;
  place-items: center;
  min-height: 3.6rem;
  margin: 0;
  padding: 0.3rem 1rem;
  font: italic 1.1rem/1.3 var(--font-heading);
  text-align: center;
  color: var(--paper);
}

@media (max-width: 1000px) { #commentary { min-height: 5.4rem; padding-inline: 0; font-size: 0.92rem } }
