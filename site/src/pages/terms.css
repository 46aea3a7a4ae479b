.steps { display: flex; align-items: start; gap: .6rem; padding-top: 1.1rem }
.steps button { width: 3.4rem; font-size: 1.5rem; touch-action: manipulation }
