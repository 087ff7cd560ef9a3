@import "stet/look";

@palette { color: #f0b35a; gray: warm }

:root {
  --font-heading: "Iowan Old Style", Palatino, "Palatino Linotype", serif;
  --radius: 10px;
  --night: #21161c;
  --panel: #30212a;
  --line: #4d3741;
  --cream: #fbecd0;
  --faded: #c9b1a4;
  --gold: #f0b35a;
}

body { background: var(--night); color: var(--cream) }

.game {
  display: grid;
  grid-template: "header" auto "main" minmax(0, 1fr) / minmax(0, 1fr);
  gap: 10px 12px;
  box-sizing: border-box;
  height: 100dvh;
  min-height: 620px;
  max-width: 1560px;
  margin-inline: auto;
  padding: 8px 12px 12px;
  background: var(--night);
  color: var(--cream);
}

.game > header { grid-area: header; display: flex; align-items: center; gap: 18px; min-height: 36px }
.game > header h1 { margin: 0; font-size: 1.35rem; color: var(--gold); white-space: nowrap }
.where { margin: 0 auto 0 0; font: 1.1rem var(--font-heading); white-space: nowrap }
.where small { color: var(--faded); font-family: var(--font-sans); font-size: 0.8rem }

.game > main { grid-area: main; display: grid; grid-template-rows: minmax(0, 1fr) auto; gap: 10px }

.board { position: relative; border-radius: 14px; overflow: hidden }
.board canvas { position: absolute; inset: 0; width: 100%; height: 100% }
