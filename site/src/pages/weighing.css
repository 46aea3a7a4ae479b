.tray { display: grid; justify-items: start; margin-top: -.5rem }
.tray label { display: flex; align-items: center; gap: .6rem; min-height: 2.8rem; font-size: 1.05rem; font-weight: 400 }
.tray input { width: 1.5rem; height: 1.5rem; margin: 0 }
.tray p { font-style: italic; line-height: 1.35; color: var(--pen) }
