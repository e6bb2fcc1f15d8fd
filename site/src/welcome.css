.welcome { display: grid; grid-template-columns: repeat(auto-fit, minmax(min(100%, 26rem), 1fr)); min-height: 100dvh }
.welcome > div { align-content: center; justify-content: center; padding: clamp(1.5rem, 6vw, 5rem); border-radius: 0 }
.felt > :global(svg) { width: 3.5rem; height: 3.5rem; color: var(--gold) }
h1 { font-size: clamp(2rem, 4.5vw, 3.5rem); line-height: 1.05 }
h1 + p { font-size: 1.25rem }
ol { display: grid; gap: .75rem; padding-inline-start: 1.25rem; font-size: 1rem }
li::marker, strong { color: var(--gold) }
