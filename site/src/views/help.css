.help { inline-size: 36rem; font-size: 0.9rem }
.stack { --gap: 0.7rem }
h2 { font-size: 1.35rem }
ul { margin: 0 }
footer { text-align: end }
