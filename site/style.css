@import "stet/look";

@palette { color: #2fa8bf; gray: cool }

/* Warm colors mean that time is running out, and nothing else. */
:root {
  --font-size: 14px;
  --radius: 8px;
  --night: #0b1419;
  --panel: #111e25;
  --tile: #16262f;
  --line: #27404c;
  --clear: #b4c6c9;
  --later: #e9dc8e;
  --soon: #ffab45;
  --urgent: #ff6f61;
  --lost: #c25a5a;
  --safe: #5fd0a0;
  --moving: #6cb8ff;
  --water: #4b9bd6;
}

html { color-scheme: dark; background: var(--night) }

/* The page is always dark, and the look's surfaces are tinted to match the map. */
:root:has(.dark), .dark {
  --background: var(--night);
  --card: var(--panel);
  --popover: var(--tile);
  --muted: #1a2c36;
  --secondary: #223844;
  --accent: #2c4756;
  --border: var(--line);
}

.risk-clear { --risk: var(--clear) }
.risk-later { --risk: var(--later) }
.risk-soon { --risk: var(--soon) }
.risk-urgent, .risk-presumed, .risk-gone { --risk: var(--urgent) }

.bus-one { --bus: #5ee0f0 }
.bus-two { --bus: #b9a2ff }
.bus-three { --bus: #ff9fd6 }
.patrol { --bus: #a4e86a }

.time { font-variant-numeric: tabular-nums }

.app { display: grid; grid-template: auto minmax(0, 1fr) / minmax(0, 1fr); height: 100dvh }
.app.running { --rain: running }

.panel-title { display: flex; align-items: baseline; justify-content: space-between; padding: 12px 2px 8px }
.panel-title h2 { margin: 0; font-size: 0.86rem; letter-spacing: 0.07em; text-transform: uppercase }
.panel-title p { margin: 0; font-size: 0.86rem; color: var(--muted-foreground) }

.outcome-sheltered { --outcome: var(--safe) }
.outcome-on_a_bus { --outcome: var(--moving) }
.outcome-cut_off { --outcome: var(--urgent) }
.outcome-safe_at_home { --outcome: #8aa0a5 }

@media (max-width: 1040px) {
  .app { height: auto; min-height: 100dvh }
}
