h3 { margin-bottom: .5rem; padding-bottom: .2rem; border-bottom: 1px solid var(--rule) }

.plates { --plate: 1.55rem }
.plates.crowded { --plate: .75rem }
.served, .lost { display: grid; grid-template-columns: 9.6rem 1fr; gap: .8rem; margin-top: .35rem }
.served p, .lost p { display: flex; justify-content: space-between; font-size: 1rem; line-height: 1.55rem }
.lost { color: var(--faded) }
.to-hold { color: var(--red) }
.rack { display: flex; flex-wrap: wrap; align-content: center; gap: 3px }
.plate { width: var(--plate); height: var(--plate); border-radius: 50% }

/* Each has two slices, a potato and some greens, on blue-rimmed china. */
.served .plate {
  border: 1.5px solid #3d5f9c;
  background:
    radial-gradient(19% 28% at 48% 46%, #cf7c73 62%, #6b371c 68% 95%, #0000),
    radial-gradient(19% 28% at 33% 50%, #cf7c73 62%, #6b371c 68% 95%, #0000),
    radial-gradient(13% 13% at 68% 70%, #dba63c 90%, #0000),
    radial-gradient(10% 12% at 76% 42%, var(--stock) 90%, #0000),
    #fffdf6;
}

.lost .plate {
  border: 1.5px dashed;
  background: linear-gradient(135deg, #0000 47%, currentcolor 48% 52%, #0000 53%);
}

.to-hold .plate { border-style: solid; background-color: #8c231c26 }

/* The newest row is laid out one plate at a time. */
.plates > :last-child .plate { animation: lay .35s calc(var(--place) * 50ms + .3s) backwards }

@keyframes lay {
  from { opacity: 0; scale: 1.5 }
}

.meat { --swatch: var(--red) }
.stock { --swatch: var(--stock) }
.bar { display: flex; height: .65rem; margin-block: .7rem .4rem; border-radius: 2px; overflow: hidden }
.bar span { background: var(--swatch) }

dl { display: block; margin: 0; font-size: 1rem }
dl div { display: flex; justify-content: space-between; gap: 1rem; line-height: 1.65 }
dt { font: inherit; color: inherit }
dd { margin: 0; font-variant-numeric: lining-nums tabular-nums }
.total { margin-top: .15rem; border-top: 1px solid; border-bottom: 3px double; font-weight: 700 }

:is(.meat, .stock) dt::before {
  content: "";
  display: inline-block;
  width: .6rem;
  height: .6rem;
  margin-right: .45rem;
  background: var(--swatch);
}

@media print {
  .plates.teeming { --plate: 4px }
  .teeming .rack { gap: 1px }
}
