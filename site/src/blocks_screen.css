.progress { display: inline-flex; align-items: center; gap: 0.6rem }
progress { width: 4.5rem }

.open-pieces { display: inline-flex; flex-wrap: wrap; gap: 0.3rem }

.alert { overflow-wrap: anywhere }
