@import "stet/look";

/* A clubhouse green, on warm paper. */
@palette { color: #2f6b4f; gray: warm }

:root {
  --font-heading: "Iowan Old Style", "Palatino Linotype", Palatino, Georgia, serif;
  --font-size: 15px;
  --radius: 10px;
}

h1 { font-size: 2rem }
h2 { font-size: 1.25rem }
.brand { font-family: var(--font-heading) }
.me { flex-wrap: nowrap; color: inherit; text-decoration: none }
.columns.top { align-items: start }

/* A person's initials and name, with a line under it */
.person { display: flex; align-items: center; gap: .75rem; min-width: 0 }
.person > div { display: grid; min-width: 0; overflow-wrap: anywhere }
.person strong { font-weight: 600 }
.person small { color: var(--muted-foreground) }

/* Signing in */
.porch { display: grid; gap: 2rem; max-width: 27rem; margin-inline: auto; padding: 8vh 1.25rem }
.pitch { display: grid; gap: .5rem; justify-items: center; text-align: center; text-wrap: balance; color: var(--muted-foreground) }
.pitch svg { width: 3.5rem; height: 3.5rem; padding: .9rem; border-radius: 1rem; background: var(--primary); color: var(--primary-foreground) }
.pitch .name { font: 600 1.9rem var(--font-heading); color: var(--foreground) }
.sign-in { width: 100% }
.signed-out { visibility: hidden }
.sign-in-again { width: 26rem; border: 0; background: none; box-shadow: none }
.sign-in-again[open] { display: grid; gap: 1rem }
.sign-in-again > .row { order: -1 }
.sign-in-again::backdrop { background: var(--background) }
.porch h1 { font-size: 1.35rem }
