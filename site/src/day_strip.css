.strip { display: block; width: 100%; height: 1.5rem }
rect { fill: var(--tone) }
rect:hover { fill: var(--foreground) }
