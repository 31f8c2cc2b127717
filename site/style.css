@import "stet/look";

@palette { color: #c2410c; gray: warm }

/* A thermostat's two colors. The group in question is hot, and the rest are cool. */
:root {
  --hot: light-dark(#ea580c, #fb923c);
  --cool: light-dark(#5b87ad, #6d9bc3);
  --faded-hot: light-dark(#f0a376, #a8683a);
  --faded-cool: light-dark(#a3bcd2, #4c6781);
}

/* A screen's main part, with a narrower one beside it where there's room. */
.with-aside { display: grid; gap: 2rem; align-items: start; grid-template-columns: minmax(0, 1fr) }
@media (width >= 60rem) {
  .with-aside { grid-template-columns: minmax(0, 1fr) 20rem }
}

aside > [role=status]:empty { position: absolute }
.advice { white-space: pre-line; overflow-wrap: anywhere }
.period { width: auto }
.my-name { max-width: 9rem; overflow: hidden; text-overflow: ellipsis; white-space: nowrap }

/* Between a phone and a full window, the bar only has room for its links. */
@media (45rem <= width < 76rem) {
  .app-name, .my-name { position: absolute; width: 1px; overflow: hidden; clip-path: inset(50%); white-space: nowrap }
}
@media (48rem <= width < 56rem) {
  .shell > header nav svg { display: none }
}

.sign-in { width: 100%; max-width: 26rem; margin: 6vh auto 0 }
.sign-in > svg { width: 2.5rem; height: 2.5rem; color: var(--primary-text) }
.signed-out { visibility: hidden }
.sign-in-again { width: 26rem; border: 0; background: none; box-shadow: none }
.sign-in-again[open] { display: grid; gap: 1rem }
.sign-in-again > .row { order: -1 }
.sign-in-again::backdrop { background: var(--background) }
