.help { width: min(40rem, 100vw - 2rem); max-width: none; background: #10201b; color: var(--ink) }

h2 { margin: 1.1rem 0 0.5rem; color: var(--gold); font-size: 1.3rem; outline: none }
h2:first-child { margin-top: 0 }
p { margin-bottom: 0.5rem; color: inherit }
ul, ol { display: grid; gap: 0.35rem; margin: 0; padding-left: 1.2rem }
ol { margin-bottom: 0.5rem }

.help :global(dl.shortcuts) { display: grid; grid-template-columns: repeat(auto-fit, minmax(15rem, 1fr)); column-gap: 2rem }

@media (width < 56rem) {
  .opener span { display: none }
}
