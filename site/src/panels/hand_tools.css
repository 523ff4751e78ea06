.fields { display: flex; align-items: center; gap: 6px }
.fields h3 { margin-right: 10px }
input { flex: 1 1 5rem; width: 0; min-width: 0 }
select { flex: 2 1 10rem; width: 0; min-width: 0 }
