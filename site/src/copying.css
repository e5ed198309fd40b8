.uncopied { display: flex; align-items: flex-end; gap: 6px }
.uncopied label { flex: 1; min-width: 0 }
