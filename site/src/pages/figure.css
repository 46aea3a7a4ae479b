figure { display: grid; grid-template-columns: minmax(0, 1fr) auto; align-items: end; gap: .8rem .9rem }
figcaption { grid-column: 1 / -1 }

.ladder { display: flex; flex-direction: column-reverse; min-width: 8.2rem; margin: 0; padding: 0; list-style: none }
.ladder li { margin: 0 }

.rung { display: flex; justify-content: space-between; align-items: baseline; gap: .4rem; border-top: 1px solid var(--rule); line-height: 1.8rem }
.rung span { font-size: .9rem; font-style: italic; color: var(--faded) }
.rung s { color: var(--pen); text-decoration-color: #8c231caa }

.ladder .ticket {
  display: grid;
  margin-bottom: .45rem;
  padding: .7rem .7rem .65rem;
  border-radius: 6px;
  outline: 3px double var(--red);
  outline-offset: -6px;
  background: #fffdf6;
  box-shadow: 0 2px 5px #4a2f1d55;
  font-size: .88rem;
  line-height: 1.2;
  text-align: center;
  rotate: 2deg;
  animation: climb 1.6s .2s ease-in-out backwards;
}

.ladder .ticket:only-child { animation: none }
.ticket b { font: var(--label); text-transform: uppercase; color: var(--red) }
.ticket strong { font-size: 2.3rem; line-height: 1.05; color: var(--red) }

@keyframes climb {
  from { translate: 0 1.85rem; rotate: -2deg }
}

@media screen and (width < 30rem) {
  figure { column-gap: .4rem }
  .ladder { min-width: 7rem }
  .ladder .ticket { font-size: .8rem }
  .ticket strong { font-size: 1.9rem }
}
