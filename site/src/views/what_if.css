.arrivals { display: flex; gap: 0.6rem; align-items: center; margin: 0; }
