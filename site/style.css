@import "stet/look";

@palette { color: #6f8dff; gray: cool }

/* Each piece of equipment keeps its color in the side view, the gauges and the timeline. */
:root {
  --motor: #4fd6c2;
  --brake: #7ea6ff;
  --pin: #c89cff;
  --hoist: #f5cb5c;
  --bolts: #b4bfd6;
  --weights: #eda06b;
  --alarm: #ff6369;
  --font-size: 14px;
}
