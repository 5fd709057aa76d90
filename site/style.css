@import "stet/look";

@palette { color: #5cc8f0 }

:root {
  --font-heading: "Iowan Old Style", "Palatino Linotype", Palatino, Georgia, serif;
  --radius: 10px;
  --frost: #e8f7ff;
  --mist: #a3c6dc;
  --ember: #ffc46b;
  --deep: #030c1c;
  /* This much of the frozen surface shows above the water, and the columns' names lie on it. */
  --surface-height: 96px;
}

/* The page is always at night, and its dialogs are the color of its water. */
:root, .dark {
  color-scheme: dark;
  --background: light-dark(#fff, #08192f);
  --card: light-dark(#fff, #0c213c);
  --popover: light-dark(#fff, #0c213c);
  --secondary: light-dark(#eee, #153050);
  --muted: light-dark(#eee, #153050);
  --accent: light-dark(#eee, #153050);
  --border: light-dark(#ddd, #21405f);
  --muted-foreground: var(--mist);
}

body { background: var(--deep); }
