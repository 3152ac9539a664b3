.names { display: grid; grid-template-columns: repeat(auto-fill, minmax(8rem, 1fr)); gap: 0.6rem; }
h2 { margin: 0; font-size: 1.4rem; }
small { display: inline; color: var(--muted-foreground); font-size: 0.82rem; font-weight: 400; }
.member { display: grid; grid-template-columns: minmax(0, 1fr); gap: 0.15rem; align-content: start; }
.member > :global(button) { justify-content: space-between; height: auto; text-align: start; white-space: normal; }
