.groups { display: grid; grid-template-columns: repeat(auto-fill, minmax(min(17rem, 100%), 1fr)); gap: 0.6rem }

.group { display: grid; gap: 0.15rem; padding: 0.9rem 1rem; color: inherit; text-decoration: none }
.group:hover { border-color: var(--primary) }
.group h3 { margin: 0; font-size: 1.15rem }

.faces { --face-size: 1.75rem; display: flex; align-items: center; gap: 2px; margin-top: 0.5rem }
