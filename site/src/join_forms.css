.picker { display: grid; gap: 0.35rem; margin: 0; padding: 0; border: 0 }
