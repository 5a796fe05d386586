@import "stet/look";

@palette { color: #f0b54a; gray: cool }

:root {
  --font-heading: "Iowan Old Style", "Palatino Linotype", Palatino, Georgia, "Liberation Serif", serif;
  --night: #0c1224;
  --gold: #f6c964;
  --silver: #cfe6ff;
}

body { background: var(--night) }

main {
  display: grid;
  grid-template: auto minmax(0, 1fr) auto / minmax(0, 1fr);
  gap: 0.6rem;
  height: 100dvh;
  padding: 0.6rem 1rem;
  background: radial-gradient(ellipse at 50% 30%, #1f2647, var(--night) 75%);
}

/* The picture is as large as will fit between the bars. */
.stage {
  container-type: size;
  display: grid;
  place-items: center;
}

.frame {
  position: relative;
  width: min(100cqw, 100cqh * 1200 / 760);
}

canvas {
  display: block;
  width: 100%;
  border-radius: 6px;
  cursor: crosshair;
  touch-action: none;
  box-shadow: 0 0 0 3px #8a6636, 0 12px 50px #000a;
}

/* The bars are about as wide as the picture. */
.top-bar, .bottom-bar {
  display: flex;
  align-items: center;
  gap: 0.5rem 1.25rem;
  justify-self: center;
  width: min(100%, max(56rem, (100dvh - 8.5rem) * 1200 / 760));
}

h1 {
  color: var(--gold);
  font-size: 1.45rem;
  font-weight: 500;
  letter-spacing: 0;
  white-space: nowrap;
}

.tally {
  display: flex;
  gap: 1rem;
  margin: 0 0 0 auto;
  padding: 0;
  font-variant-numeric: tabular-nums;
  white-space: nowrap;
}

.tally li { display: flex; align-items: center; gap: 0.3rem; margin: 0 }
.suns { color: var(--gold) }
.moons { color: var(--silver) }

.lesson {
  flex: 1;
  margin: 0;
  font: 1.1rem / 1.3 var(--font-heading);
}

.sliders { display: grid; gap: 0.15rem; font-size: 0.85rem }

.sliders label {
  display: grid;
  grid-template-columns: 2.8rem minmax(5rem, 1fr) 2.6rem;
  align-items: center;
  gap: 0.4rem;
  color: var(--muted-foreground);
}

.reading { color: var(--foreground); font-variant-numeric: tabular-nums; text-align: end }
.main-button { min-width: 6.5rem; min-height: 2.75rem }
