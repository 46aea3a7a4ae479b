header { position: relative }

.stamp {
  position: absolute;
  right: 0;
  top: .9rem;
  padding: .15rem .6rem;
  border: 4px double;
  border-radius: 5px;
  font: 700 1.15rem/1.4 "Courier New", monospace;
  letter-spacing: .08em;
  text-transform: uppercase;
  color: #b02a1f;
  rotate: -8deg;
}

.finding { display: grid; gap: .3rem; line-height: 1.35 }
.service { line-height: 1.35 }
.headline { font-size: 1.4rem; line-height: 1.2 }
.headline strong { color: var(--red); white-space: nowrap }

.chalkboard {
  padding: .7rem 1.1rem .8rem;
  border: 7px solid #a87b45;
  border-radius: 5px;
  background: radial-gradient(70% 80% at 30% 30%, #ffffff14, #0000), #28302b;
  box-shadow: inset 0 0 10px #000, 0 2px 5px #4a2f1d77;
  font-style: italic;
  color: #f3f0e4;
}

.dish { display: flex; flex-wrap: wrap; justify-content: space-between; align-items: baseline; gap: 0 1rem; font-size: 1.5rem }
.dish strong { font-size: 2.9rem; font-weight: 400; line-height: 1.15; color: #f7e39a }
.small-print { font-size: .95rem; line-height: 1.3 }

@media screen and (width < 66rem) {
  .stamp { top: 1.4rem; padding-inline: .4rem; font-size: .9rem }
}
