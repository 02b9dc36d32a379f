@import "stet/look";

@palette { color: #4f52b8; gray: cool }

:root {
  --font-heading: "Iowan Old Style", Charter, "Bitstream Charter", Georgia, serif;
  --sunrise: light-dark(#c2610c, #f6ad55);
}

.brand { font-family: var(--font-heading) }
.unseen-count { color: var(--primary-foreground); background: var(--primary); border-radius: 1rem }

/* On a tablet, an admin's five links only fit without their icons. */
@media (48rem <= width < 56rem) {
  .shell > header nav svg { display: none }
}

.doorway { max-width: 28rem }
.doorway > hgroup { margin-top: 6vh; text-align: center }
.doorway .brand { display: grid; justify-items: center; font-size: 2rem; font-weight: 600; color: var(--foreground) }
.doorway .brand svg { width: 3rem; height: 3rem; color: var(--sunrise) }

.sign-in { width: 100%; max-width: 24rem; margin-inline: auto }
.signed-out { visibility: hidden }
.sign-in-again { width: 26rem; border: 0; background: none; box-shadow: none }
.sign-in-again[open] { display: grid; gap: 1rem }
.sign-in-again > .row { order: -1 }
.sign-in-again::backdrop { background: var(--background) }
fieldset[name=code] { display: contents }
