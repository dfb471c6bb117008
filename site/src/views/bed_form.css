.bed-form { --gap: 0.6rem; font-size: 0.87rem }
h3 { font-size: 1rem }
h3:not(:first-child) { margin-block-start: 0.6rem }
.shapes { display: grid; grid-template-columns: repeat(4, minmax(0, 1fr)); gap: 0.4rem }
.shapes button { flex-direction: column; block-size: auto; padding: 0.6rem 0.4rem 0.4rem; font-size: 0.8rem }
.shapes svg { inline-size: 85%; block-size: auto; fill: #8a6c52 }
.sizes { display: grid; grid-template-columns: repeat(2, minmax(0, 1fr)); gap: 0.6rem }
.sizes input { inline-size: 100% }
