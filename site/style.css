@import "stet/look";

@palette { color: #f2b632; gray: warm }

:root { --font-heading: "Iowan Old Style", "Palatino Linotype", Palatino, Georgia, serif; }

html, body { margin: 0; height: 100%; background: #0c1512; }

main { display: grid; height: 100dvh; }

.stage { position: relative; min-width: 0; min-height: 0; overflow: hidden; }
.stage canvas { position: absolute; inset: 0; width: 100%; height: 100%; touch-action: none; }
.stage .alert { position: absolute; inset: 1rem 1rem auto; }
