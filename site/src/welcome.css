.welcome { display: grid; gap: 2rem 4rem; align-content: center; align-items: center; max-width: 68rem; min-height: 100dvh; margin-inline: auto; padding: 1.5rem }
h1 { color: var(--primary-text); font-size: clamp(1.75rem, 4vw, 2.5rem) }
p { font-size: 1.125rem }

@media (min-width: 56rem) {
  .welcome { grid-template-columns: minmax(0, 1fr) 22rem }
}
