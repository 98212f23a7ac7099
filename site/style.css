@import "stet/look";

@palette { color: #14594a; gray: warm }

:root {
  --font-heading: Charter, "Bitstream Charter", "Iowan Old Style", Georgia, serif;
  --welsh: #a3232f;
  --english: #2b4c8c;
  --flag: light-dark(#fdf3dc, #33280f);
  --flag-edge: light-dark(#ecca7c, #6b5420);
}

.me { display: flex; align-items: center; gap: .5rem; color: inherit; font-size: .875rem; line-height: 1.2; text-decoration: none }
.me small { display: block; color: var(--muted-foreground) }

.language-mark { padding: .15rem .35rem; border-radius: .25rem; color: white; font: 700 .68rem/1.2 var(--font-sans); letter-spacing: .04em; text-transform: uppercase }
.language-mark.welsh { background: var(--welsh) }
.language-mark.english { background: var(--english) }
.direction { display: inline-flex; align-items: center; gap: .15rem }
.direction svg { width: .85rem; height: .85rem }

.sign-in { width: 100%; max-width: 24rem; margin-inline: auto }
.signed-out { visibility: hidden }
.sign-in-again { width: 26rem; border: 0; background: none; box-shadow: none }
.sign-in-again[open] { display: grid; gap: 1rem }
.sign-in-again > .row { order: -1 }
.sign-in-again::backdrop { background: var(--background) }
