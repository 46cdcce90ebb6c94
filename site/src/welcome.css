.welcome { display: grid; grid-template-columns: repeat(auto-fit, minmax(min(20rem, 100%), 26rem)); align-items: center; justify-content: center; gap: 2rem 4rem }
dl { display: block }
dt { color: var(--primary-text); font-family: var(--font-heading); font-size: 1.35rem; font-weight: 700 }
dd { margin: 0.25rem 0 1.5rem; font-size: 1.05rem }
