@import "stet/look";

@palette { color: #9c2b21; gray: warm; buttons: ink }

:root {
  --radius: 3px;
  --font-heading: Charter, "Iowan Old Style", Cambria, "Times New Roman", serif;
  --font-sans: "Franklin Gothic", "Helvetica Neue", Arial, sans-serif;
  --background: light-dark(#fbf8f1, #191816);
  --card: light-dark(#fffefb, #211f1c);
  --wash: light-dark(#f2ecdf, #2a2723);
  --hairline: light-dark(#e4ddcd, #38342e);
  --waiting: light-dark(#b3b8bf, #565c66);
  --spotlight: #f2c230;
}

/* Each band of the chart has a tone, which it keeps wherever else it's named. */
[class*="tone-"] { --fill: var(--tone); }
.tone-promised, .tone-surveyed { --tone: light-dark(#253246, #d3dbe8); }
.tone-closures { --tone: light-dark(#a3241b, #f2837a); }
.tone-double_counts { --tone: light-dark(#74468f, #c9a2e3); }
.tone-smaller_rooms { --tone: light-dark(#b0560c, #f0a55c); }
.tone-unconfirmed { --tone: light-dark(#35688f, #8bbde3); }
.tone-larger_rooms { --tone: light-dark(#55751c, #b0cf74); }
.tone-new_sites { --tone: light-dark(#12705f, #66ccb8); }
.tone-undecided { --tone: light-dark(#666a70, #a8adb5); }

/* Hatching marks what isn't known yet. */
.tone-unconfirmed, .tone-undecided {
  --fill: repeating-linear-gradient(135deg, var(--tone) 0 1.5px, color-mix(in srgb, var(--tone) 22%, var(--background)) 1.5px 4.5px);
}

.row-id {
  min-width: 2.1rem;
  padding: 0.05rem 0.25rem;
  display: inline-block;
  border: 1px solid var(--hairline);
  border-radius: var(--radius);
  color: var(--muted-foreground);
  font-size: 0.7rem;
  font-weight: 600;
  text-align: center;
}

.kicker {
  margin: 0;
  color: var(--muted-foreground);
  font: 700 0.7rem var(--font-sans);
  letter-spacing: 0.07em;
  text-transform: uppercase;
}
