.date-tile { display: grid; flex: none; width: 3rem; overflow: hidden; border: 1px solid var(--border); border-radius: 0.5rem; background: var(--card); text-align: center }
.date-tile span { background: var(--primary); color: var(--primary-foreground); font-size: 0.7rem; letter-spacing: 0.05em; text-transform: uppercase }
.date-tile strong { font-size: 1.2rem }
