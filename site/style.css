@import "stet/look";

@palette { color: #f0b54a; gray: cool }

:root {
  --font-heading: "Iowan Old Style", "Palatino Linotype", Palatino, Georgia, "Liberation Serif", serif;
  --night: #0c1224;
  --gold: #f6c964;
  --silver: #cfe6ff;
}

body { background: var(--night) }

main {
  display: grid;
  grid-template: auto minmax(0, 1fr) auto / minmax(0, 1fr);
  gap: 0.6rem;
  height: 100dvh;
  padding: 0.6rem 1rem;
  background: radial-gradient(ellipse at 50% 30%, #1f2647, var(--night) 75%);
}

/* The picture is as large as will fit between the bars. */
.stage {
  container-type: size;
  display: grid;
  place-items: center;
}

.frame {
  position: relative;
  width: min(100cqw, 100cqh * 1200 / 760);
}

canvas {
  display: block;
  width: 100%;
  border-radius: 6px;
  box-shadow: 0 0 0 3px #8a6636, 0 12px 50px #000a;
}
