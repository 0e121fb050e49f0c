@import "stet/look";

@palette { color: #e8863a }

:root {
  color-scheme: dark;

  --font-heading: "Iowan Old Style", Georgia, "DejaVu Serif", serif;
  --radius: 8px;

  --night: #211a27;
  --panel: #2e2535;
  --cream: #fbf1dc;
  --faint: #c4b5bd;
  --ink: #2b2130;
  --gold: #ffc857;
  --heron: #7fd4f0;
  --wren: #ffa987;
}

/* The look's grays lean toward the orange, so these bring its parts back to the color of the rock.
   The table takes its background from the root. */
:root:has(.dark), .dark {
  --foreground: var(--cream);
  --background: var(--panel);
  --card: var(--panel);
  --popover: var(--panel);
  --secondary: #473a52;
  --muted: #3a2f44;
  --accent: #473a52;
  --border: #473a52;
  --muted-foreground: var(--faint);
}

html, body {
  margin: 0;
  background: var(--night);
}

body > .dark {
  min-height: 100dvh;
  color: var(--cream);
  background: var(--night);
}

/* Where there's a scene, a warning goes in its sky, clear of the buttons. */
.toasts[data-screen="week"] { --toasts-inset: 1rem 1rem auto auto; }
.toasts[data-screen="play"] { --toasts-inset: 11rem auto auto 1rem; }

.toast { font-size: 0.85rem; }
