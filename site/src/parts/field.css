.field { display: grid; align-content: start; min-width: 0 }
label { font: var(--label); letter-spacing: .12em; text-transform: uppercase; color: var(--faded) }
small { margin-top: .25rem; font-size: .9rem; font-style: italic; line-height: 1.25; color: var(--faded) }
small:empty { display: none }

.ruled { display: flex; align-items: baseline; gap: .3rem; border-bottom: 1.5px solid var(--ink) }
.ruled:focus-within { border-color: var(--pen); box-shadow: 0 2px 0 var(--pen); background: #fff6 }
.ruled span { font-size: 1.15rem; color: var(--faded); white-space: nowrap }

input {
  flex: 1;
  width: 100%;
  min-width: 0;
  height: 2.75rem;
  padding: 0 .15rem;
  border: 0;
  outline: 0;
  background: none;
  box-shadow: none;
  font: italic 1.6rem var(--font-sans);
  color: var(--pen);
}

input::placeholder { color: #b3a385 }

.query {
  margin-top: .6rem;
  padding: .5rem .8rem;
  border-left: 3px solid var(--red);
  background: #8c231c12;
  font-style: italic;
  line-height: 1.35;
  color: var(--red);
}

@media screen and (width < 30rem) {
  label { letter-spacing: .03em }
}
