/* The two buttons share a line, even at the size that they have on a touch screen. */
.all-votes > :global(button) { flex: auto; padding-inline: 0.25rem; }
