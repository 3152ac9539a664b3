.names { display: grid; grid-template-columns: repeat(auto-fill, minmax(8rem, 1fr)); gap: 0.6rem; }
h2 { margin: 0; font-size: 1.4rem; }
small { display: inline; color: var(--muted-foreground); font-weight: 400; }
