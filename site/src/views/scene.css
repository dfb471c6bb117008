.scene {
  --sky: #b5dcef;
  --trees: #7fa878;
  --lawn: #8fb760;
  --soil: #6b513c;
  --fence: #c3c8b8;

  display: block;
  inline-size: 100cqw;
  block-size: 100cqh;
  background-color: var(--sky);
  transition: background-color 0.6s;
}

.scene:is([data-month="march"], [data-month="april"], [data-month="may"]) {
  --sky: #cbe6f0;
  --trees: #a9c787;
  --lawn: #9cc469;
}

.scene:is([data-month="september"], [data-month="october"], [data-month="november"]) {
  --sky: #ebe2c8;
  --trees: #b5b070;
  --lawn: #9fb266;
}

.scene:is([data-month="october"], [data-month="november"]) { --trees: #d2a163 }

.scene:is([data-month="december"], [data-month="january"], [data-month="february"]) {
  --sky: #dce4ee;
  --trees: #b3b2b8;
  --lawn: #b9cbb4;
  --soil: #75665c;
  --fence: #c6cac4;
}

.scene > path { transition: fill 0.6s }
.trees { fill: var(--trees) }
.fence { fill: var(--fence) }
.planks { stroke: #3c4a3a26; stroke-width: 1px; vector-effect: non-scaling-stroke }
.lawn { fill: var(--lawn) }
.stripes { fill: #ffffff14 }
.soil { fill: var(--soil); stroke: #3f2f2155; stroke-width: 2px; vector-effect: non-scaling-stroke }
.shadow { fill: #1c120a38 }
.dormant { fill: #ffffff14; stroke: #ffffff4d; stroke-width: 0.6; stroke-dasharray: 1.5 1.5 }

.hidden-flowers {
  fill: #1d251a59;
  stroke: #fff;
  stroke-width: 1.2px;
  stroke-dasharray: 2 1.6;
  vector-effect: non-scaling-stroke;
  pointer-events: none;
}

.plant { cursor: pointer }
.pointers { fill: #28502f; stroke: #fff; stroke-width: 1.5px; vector-effect: non-scaling-stroke; pointer-events: none }
