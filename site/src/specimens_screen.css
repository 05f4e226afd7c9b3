.lab-total { display: flex; justify-content: space-between; gap: 1rem; max-width: none; font-size: 1.1em }
