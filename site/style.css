@import "stet/look";

@palette { color: #14594a; gray: warm }

:root {
  --font-heading: Charter, "Bitstream Charter", "Iowan Old Style", Georgia, serif;
  --welsh: #a3232f;
  --english: #2b4c8c;
  --flag: light-dark(#fdf3dc, #33280f);
  --flag-edge: light-dark(#ecca7c, #6b5420);
}

.shell > header > .row { gap: .875rem }
.me { display: flex; align-items: center; gap: .5rem; color: inherit; font-size: .875rem; line-height: 1.2; text-decoration: none }
@media (max-width: 76rem) { .shell > header .wide-only { display: none } }
@media (48rem <= width <= 58rem) { .shell > header nav svg { display: none } }
.me small { display: block; color: var(--muted-foreground) }

.language-mark { padding: .15rem .35rem; border-radius: .25rem; color: white; font: 700 .68rem/1.2 var(--font-sans); letter-spacing: .04em; text-transform: uppercase }
.language-mark.welsh { background: var(--welsh) }
.language-mark.english { background: var(--english) }
.direction { display: inline-flex; align-items: center; gap: .15rem }
.direction svg { width: .85rem; height: .85rem }

.masthead { border-bottom: 4px solid var(--welsh); background: #14594a; color: white }
.masthead > div, main.public { max-width: 66rem; margin-inline: auto; padding-inline: 1rem }
.masthead > div { display: flex; flex-wrap: wrap; align-items: start; justify-content: space-between; gap: 1rem; padding-block: 2rem }
.masthead h1 { margin: 0; font-size: clamp(1.5rem, 4vw, 2.1rem); line-height: 1.2 }
.masthead h1 span { display: block }
.masthead h1 a { text-decoration: none }
.masthead a { color: inherit; outline-color: white }
.masthead nav { display: flex; gap: 1.25rem }
@media print { .masthead { background: none; color: black } }

main > header > :is(button, .button) { flex: none }
.facts { display: flex; flex-wrap: wrap; align-items: center; gap: .5rem }
.figures { max-width: none }
.aside { margin: 0; color: var(--muted-foreground); font-size: .9rem }
h1 { overflow-wrap: anywhere }

.inline-form { display: flex; flex-flow: row wrap; align-items: start; gap: .75rem; max-width: none }
.inline-form > div { flex: 1 1 12rem }
.inline-form > button { margin-top: 1.65rem }
.inline-form > :is(p, .form-error) { flex-basis: 100% }

.banner { display: flex; flex-wrap: wrap; align-items: center; gap: .75rem 1rem; padding: .875rem 1rem; border: 1px solid var(--border); border-radius: var(--radius); background: var(--muted) }
.banner.reconcile { border-color: var(--flag-edge); background: var(--flag) }
.banner > svg { width: 1.5rem; height: 1.5rem }
.banner > [role=status] { flex: 1 1 14rem }
.banner p { max-width: none; margin: 0 }
.banner .topic-change { margin-top: .5rem; padding: .4rem .7rem; border: 1px solid var(--flag-edge); border-radius: var(--radius); background: var(--flag) }
.banner button:not(.primary) { border: 1px solid var(--border); background: var(--card) }
.banner > .row:empty { display: none }

.public-topic { margin: 0 0 .75rem }
.panes:not([hidden]) { display: grid; grid-template-columns: repeat(2, minmax(0, 1fr)); gap: 1rem }
@media (max-width: 46rem) { .panes:not([hidden]) { grid-template-columns: minmax(0, 1fr) } }
.pane { display: flex; flex-direction: column; gap: .75rem; padding: .75rem 1.25rem 1.25rem; border: 1px solid var(--border); border-top: 3px solid var(--english); border-radius: var(--radius); background: var(--card) }
.pane.welsh { border-top-color: var(--welsh) }
.pane > header { display: flex; align-items: center; gap: .5rem; min-height: 2.25rem; margin: 0 }
.pane > header h2 { flex: none; margin: 0; font: 600 .95rem var(--font-sans) }
.pane > form { max-width: none; margin: 0 }
.pane > header small { flex: 1; max-width: none; text-align: end; color: var(--muted-foreground) }

.wording { font-size: 1.05rem; line-height: 1.6; overflow-wrap: anywhere }
.wording :is(h3, h4) { margin: 0 0 .5em; font: 600 1.25em/1.3 var(--font-heading); text-wrap: wrap }
.wording p { margin: 0 0 .6em; text-wrap: wrap }

/* A text with its changes marked lines up with the plain one beside it, so its summary goes last. */
.wording .prose-diff { display: flex; flex-direction: column }
.wording .prose-toolbar { order: 1; position: static; margin: 0; padding: 0; background: none; font-size: .82rem }
.wording .prose-row { margin: 0; padding: 0; background: none }
.wording del + ins { margin-inline-start: .15em }

.password { max-width: 24rem }
.sign-in { width: 100%; max-width: 24rem; margin-inline: auto }
.signed-out { visibility: hidden }
.sign-in-again { width: 26rem; border: 0; background: none; box-shadow: none }
.sign-in-again[open] { display: grid; gap: 1rem }
.sign-in-again > .row { order: -1 }
.sign-in-again::backdrop { background: var(--background) }
