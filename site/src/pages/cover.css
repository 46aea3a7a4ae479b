.title-page { align-items: center; justify-content: center; text-align: center }
h1 { max-width: 9ch; font-size: clamp(2.8rem, 5.4vw, 4.4rem); line-height: .98; color: var(--red) }
figure { width: min(100%, 24rem); margin-block: -1.6rem -1rem }
.lede { max-width: 27rem }

.needs { margin: .5rem 0 0; padding: 0; list-style: none }
.needs li { margin: 0; padding: .2rem 0; border-bottom: 1px dotted var(--rule) }

.practice { display: grid; justify-items: center; gap: .4rem }
