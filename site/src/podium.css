.banner { display: flex; flex-wrap: wrap; gap: 0 2rem; justify-content: center; padding: 1.5rem clamp(1.25rem, 4vw, 3rem) 0 }
.story { display: grid; flex: 1 1 18rem; gap: .5rem; align-content: center; padding-bottom: 1.5rem }
.story > * { margin: 0; overflow-wrap: anywhere }
.eyebrow { color: var(--gold); font-size: .85rem; font-weight: 700; letter-spacing: .08em; text-transform: uppercase }
h1 { font-size: clamp(1.75rem, 4vw, 2.75rem); line-height: 1.1 }

.podium { display: flex; gap: .4rem; align-items: end; margin: 0; padding: 0; list-style: none }
li { display: grid; gap: .25rem; justify-items: center; width: clamp(5rem, 9vw, 6.5rem); margin: 0 }
li:nth-child(2) { order: -1 }
li > :global(svg) { width: 1.5rem; height: 1.5rem; color: var(--gold) }
strong { max-width: 100%; overflow: hidden; text-overflow: ellipsis; white-space: nowrap }

.step {
  width: 100%;
  padding-top: .4rem;
  border-radius: .5rem .5rem 0 0;
  background: rgb(255 255 255 / .16);
  font-size: 1.15rem;
  font-weight: 700;
  text-align: center;
}
.step-1 { height: 5.5rem; background: var(--gold); color: #453200 }
.step-2 { height: 4rem }
.step-3 { height: 2.75rem }
