.shop { display: flex; flex-wrap: wrap-reverse; gap: 1.5rem 2rem; align-items: flex-end }
h2 { font-size: 1.35rem }
.stock { flex: 3 1 28rem; display: grid; gap: 0.5rem; min-inline-size: 0 }

@media print { .stock { display: none } }
