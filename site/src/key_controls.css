.controls:focus { outline: 0 }
.controls:not(:has(button)) { margin: 0 }
