@import "stet/look";

@palette { color: #f5c451; gray: warm }

:root {
  color-scheme: dark;
  --radius: 10px;
  --font-heading: "Iowan Old Style", "Palatino Linotype", Palatino, Georgia, serif;
  --font-letters: ui-rounded, "Arial Rounded MT Bold", "Trebuchet MS", "DejaVu Sans", sans-serif;

  --background: light-dark(white, #17111b);
  --card: light-dark(white, #241a26);
  --popover: light-dark(white, #2d2130);
  --secondary: light-dark(white, #3a2b3d);
  --accent: light-dark(white, #3a2b3d);
  --muted: light-dark(white, #332636);
  --border: #3f3042;
  --gold: #ffd76a;
  --mark: #a9c4ff;
  --ink: #241519;
}

/* Each pot has its own mineral, whose color it keeps everywhere on the page. */
.seat-0 { --mud: #e59a5c }
.seat-1 { --mud: #dd8ba3 }
.seat-2 { --mud: #74c0b8 }

.panel {
  background: var(--card);
  border: 1px solid var(--border);
  border-radius: 16px;
  padding: 14px 16px;
  min-width: 0;
  contain: content;
}

.panel h2 { font-size: 1.2rem; margin: 0 }

@media (prefers-reduced-motion: reduce) {
  * { animation: none !important }
}
