@import "stet/look";
@import "./drawings.css";

@palette { color: #0b7a75 }

:root {
  --sawtooth: light-dark(#93a3b8, #5f718a);
  --steady: light-dark(#0d9488, #2dd4bf);
  --floor: light-dark(#0b3b3a, #e6fffb);
  --warm-up: light-dark(#d97706, #fbbf24);
  --jump: light-dark(#7c3aed, #b79bff);
  --limit: light-dark(#d42a3c, #ff7a85);
  --traffic: light-dark(#3b82f6, #60a5fa);
}

main.flow { max-width: 88rem }

h1 .badge { margin-inline-start: 0.6rem; vertical-align: middle }

.two-lines { display: grid; text-align: start }

.setting { display: flex; align-items: center; gap: 0.6rem; white-space: nowrap }
.setting .input { width: 8rem }
