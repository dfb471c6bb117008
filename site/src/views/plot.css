.plot {
  position: relative;
  display: grid;
  place-items: center;
  block-size: 100%;
  overflow: clip;
  container-type: size;
  background: light-dark(#dfe8c8, #27321f);
  user-select: none;
}

/* The plan is as large as it can be while it keeps its shape, so pixels scale evenly to centimeters. */
#plan { position: relative; inline-size: min(100cqw, 100cqh * var(--aspect)); aspect-ratio: var(--aspect) }
#plan > svg { position: absolute; inset: 0; inline-size: 100%; overflow: visible; touch-action: none }
.soil { fill: #7a5f48; stroke: #54402f; stroke-width: 2px; stroke-linejoin: round; vector-effect: non-scaling-stroke }
.grid { stroke: light-dark(#0000001a, #ffffff17); vector-effect: non-scaling-stroke; pointer-events: none }

.gaze { stroke: light-dark(#28502f, #cfe6cf); stroke-width: 1.5px; stroke-dasharray: 4 4; vector-effect: non-scaling-stroke }

.group { cursor: grab }
.group:active { cursor: grabbing }
.group.in-ground { cursor: pointer }

/* A plant in the ground has a ring round the ground that's its own. */
.ground { fill: none; stroke: #1d160f; stroke-width: 2px; vector-effect: non-scaling-stroke }

.reach { fill: transparent; vector-effect: non-scaling-stroke }
.dormant .reach { fill: #ffffff12; stroke: #f3e9d8a6; stroke-dasharray: 3 3 }
.selected .reach { stroke: #fff; stroke-width: 2px }
.crowded .reach { stroke: #ffa53d; stroke-width: 2px }

.invitation { position: absolute }

.hint { position: absolute; inset: 0.35rem auto auto 0.7rem; font-size: 0.78rem; color: light-dark(#47562f, #b9c9a4); pointer-events: none }
