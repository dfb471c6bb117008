.spots { flex-wrap: nowrap; overflow-x: auto; white-space: nowrap }
.spots button { flex: none }
.year { flex: none; inline-size: 7rem; gap: 0.2rem; font-size: 0.85rem; text-align: center }
.year input { inline-size: 100% }
