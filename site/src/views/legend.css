.legend { display: flex; gap: 1rem; margin: 0; color: var(--faded); font-size: 0.78rem }
.legend span::before { content: ""; display: inline-block; width: 0.8em; height: 0.8em; margin-right: 0.4em }
.specimen-gold::before { border-radius: 50%; background: var(--gold) }
.specimen-pyrite::before { background: var(--pyrite) }
.specimen-dust::before { background: var(--dust); clip-path: polygon(50% 0, 100% 100%, 0 100%) }
