@import "stet/look";
@palette { color: #ff9a52; gray: cool }

:root { --font-size: 14px; --font-heading: "Iowan Old Style", Palatino, Georgia, serif; }
html, body { height: 100%; overflow: hidden; background: #04060d; }

#world { position: fixed; inset: 0; width: 100%; height: 100%; touch-action: none; cursor: crosshair; }

main > header { position: fixed; top: 1rem; left: 1.25rem; max-width: 19rem; pointer-events: none; text-shadow: 0 1px 6px black; }
main > header h1 { margin: 0; font-size: 1.4rem; font-weight: 400; letter-spacing: 0.02em; color: #f1e7dc; }
main > header p { margin: 0.25rem 0 0; font-size: 0.8rem; color: #b4bccf; }
