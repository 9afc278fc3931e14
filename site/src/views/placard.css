.placard { position: relative; outline: none }

#caption {
  margin: -4.6% 3.5% 0.8rem 25.5%;
  padding: 0.9rem 1.4rem;
  background: var(--paper);
  color: var(--ink);
  outline: 1px solid #c79a3d;
  outline-offset: -6px;
  box-shadow: 0 6px 18px #0007;
  font: italic 1.15rem/1.35 var(--font-heading);
  text-align: center;
}

.ending { display: flex; flex-wrap: wrap; align-items: center; justify-content: center; gap: 0.5rem }
#verdict, #makers { display: flex; flex: 1 1 16rem; align-items: center; gap: 0.7rem; margin: 0 }
#verdict .rating { font-size: 1.7rem; line-height: 1; color: var(--gold); white-space: nowrap }
q, #makers { font: italic 1.05rem/1.25 var(--font-heading) }

@media (max-width: 960px) {
  #caption { margin: 0.6rem 0; font-size: 1rem }
  #verdict, #makers { flex-basis: 100%; justify-content: center }
}
