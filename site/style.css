@import "stet/look";

@palette { color: #a8452a; gray: warm }

:root {
  --background: light-dark(#f7f0df, #17140e);
  --font-heading: "Iowan Old Style", "Palatino Linotype", Palatino, Georgia, "Liberation Serif", serif;
  --paper: #fffcf4;
  --hem: #d9c9a8;
  --linen:
    repeating-linear-gradient(0deg, #8a70400f 0 1px, transparent 1px 4px),
    repeating-linear-gradient(90deg, #8a70400f 0 1px, transparent 1px 4px) #f3e9d0;
  --moss: #4c7a34;
  --madder: #a8452a;

  /* The garden's picture is this wide for its height, as its viewBox in ui/scene.stet says. */
  --picture-ratio: 300 / 215;
}

h1, h2, h3 { font-family: var(--font-heading); letter-spacing: 0; color: #33401f }

.sheet { border: 1px solid var(--hem); border-radius: 1rem; background: var(--paper); box-shadow: 0 2px 10px #5a431612 }
.toasts { --toasts-inset: 5rem auto auto 2rem }
.material { display: block }
.material::first-letter { text-transform: uppercase }

/* A bar that fills with stitches. */
.running-stitch { height: 6px; background: #e8dec6; mask: repeating-linear-gradient(110deg, black 0 8px, transparent 8.5px 11px) }
.running-stitch > div { height: 100%; background: var(--stitch, var(--madder)); transition: width .8s }

/* Each material has one look, wherever it's drawn. */
.leaf-turmeric { --leaf: #74ad48; --vein: #e2f3a8 }
.leaf-almond { --leaf: #3f8b52; --vein: #f3c98a }
.leaf-teak { --leaf: #5d7a3a; --vein: #e6dda0 }
.fiber-grass { --fiber: #ecd070; --twist: #c9a63e; --thickness: 1.2px }
.fiber-cotton { --fiber: #fffaf0; --twist: #ddd0b8; --thickness: 1.7px }
.fiber-silk { --fiber: #b5dcff; --twist: #fff; --thickness: 1px }
.fiber-noodle { --fiber: #ffcf87; --twist: none; --thickness: 2.7px }
.fiber-tinsel { --fiber: #d8319b; --twist: #ff9ddb; --thickness: 1px }
.fiber-rubber_band { --fiber: #3f7fe8; --twist: none; --thickness: 1.9px }
.fiber-licorice { --fiber: #d92b35; --twist: #8e1420; --thickness: 2.4px }

/* So does each bird's leg ring. */
.ring-darzi { --ring-color: #d92b35 }
.ring-sui { --ring-color: #2563eb }
.ring-dhaga { --ring-color: #f2b705 }
.ring-tanka { --ring-color: #9333ea }
