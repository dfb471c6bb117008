.swap-form { inline-size: 25rem }
form { grid-template-columns: minmax(0, 1fr) }
h2 { overflow-wrap: anywhere }
select { inline-size: 100%; min-inline-size: 0 }
footer { justify-content: end }
