.moving { display: grid; gap: 0.35rem; max-height: 40vh; margin: 0; padding: 0; list-style: none; overflow-y: auto; overflow-wrap: anywhere }
.moving li { margin: 0 }
select { width: 100%; min-width: 0 }
