.name { min-width: 0 }
.name, form { overflow-wrap: anywhere }
