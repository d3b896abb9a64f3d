@import "stet/look";

/* Green and red are kept for the gate's answers, so the app's own color is neither. */
@palette { color: #2f55b4; gray: warm }

:root { --radius: 0.75rem; --font-size: 15px }

.logo {
  display: inline-grid;
  place-items: center;
  flex: none;
  width: 2em;
  height: 2em;
  border-radius: 0.6em;
  background: #ffcf4a;
  color: #2b2410;
}

/* An avatar, with a name and some lines beside it. */
.person { display: flex; flex: 1; align-items: center; gap: 0.75rem; min-width: 0 }
.person > div { display: grid; justify-items: start; min-width: 0; overflow-wrap: anywhere }
.person small { color: var(--muted-foreground) }
.person small a { color: inherit; white-space: nowrap }
.person > .avatar { flex: none; width: 2.5rem; height: 2.5rem; font-size: 0.9rem }

/* Forms */
.field-pair { display: grid; grid-template-columns: 1fr 1fr; gap: 1rem }
.hint { display: block; margin-top: 0.35rem; color: var(--muted-foreground) }
.short-form { max-width: 30rem }
.form-dialog { width: 30rem }
.form-dialog > h2 { margin-bottom: 1rem }

/* Signing in */
.sign-in { width: 100%; max-width: 24rem; margin-inline: auto }
main > .sign-in { margin-top: 8vh }
.sign-in hgroup { text-align: center }
.sign-in .logo { margin: 0 auto 0.75rem; font-size: 1.75rem }
.signed-out { visibility: hidden }
.sign-in-again { width: 26rem; border: 0; background: none; box-shadow: none }
.sign-in-again[open] { display: grid; gap: 1rem }
.sign-in-again > .row { order: -1 }
.sign-in-again::backdrop { background: var(--background) }
