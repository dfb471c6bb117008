.drawing { --base: #55893c; --leaf: var(--base); --heart: #f6dc6a }
.drawing[data-foliage="dark"] { --base: #38703f }
.drawing[data-foliage="silver"] { --base: #76a07f }
.drawing[data-foliage="bronze"] { --base: #5d4741 }
.drawing[data-condition="fresh"] { --leaf: color-mix(in oklab, var(--base) 76%, #a5d24f) }
.drawing[data-condition="turning"] { --leaf: color-mix(in oklab, var(--base) 52%, #cf9a36) }
.drawing[data-condition="dry"] { --leaf: color-mix(in oklab, var(--base) 14%, #b48f58) }
.drawing[data-form="daisy"] { --heart: color-mix(in oklab, var(--shade) 35%, #6b3d08) }

.ink-body { fill: color-mix(in oklab, var(--leaf) 58%, #10241a) }
.ink-deep { fill: color-mix(in oklab, var(--leaf) 80%, #10241a) }
.ink-leaf, .ink-stem { fill: var(--leaf) }
.ink-light { fill: color-mix(in oklab, var(--leaf) 74%, #eef5b8) }
.ink-shade { fill: var(--shade) }
.ink-petal { fill: var(--petal) }
.ink-heart { fill: var(--heart) }
