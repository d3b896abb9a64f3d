@import "stet/look";

/* Green and red are kept for the gate's answers, so the app's own color is neither. */
@palette { color: #2f55b4; gray: warm }

:root { --radius: 0.75rem; --font-size: 15px }

.logo {
  display: inline-grid;
  place-items: center;
  flex: none;
  width: 2em;
  height: 2em;
  border-radius: 0.6em;
  background: #ffcf4a;
  color: #2b2410;
}

.alert { max-width: none }
main > .alert:first-child { margin-bottom: 1.5rem }

/* The look would cut these off after one line. */
.list small { white-space: normal }

.steps { display: grid; gap: 0.6rem }
.stats { margin-bottom: 1.5rem }

.cards {
  display: grid;
  grid-template-columns: repeat(auto-fill, minmax(min(21rem, 100%), 1fr));
  gap: 1rem;
}

.cards.roomy { grid-template-columns: repeat(auto-fit, minmax(min(32rem, 100%), 1fr)) }
.cards > .card { display: flex; flex-direction: column }
.card-action { margin-top: auto }

/* An avatar, with a name and some lines beside it. */
.person { display: flex; flex: 1; align-items: center; gap: 0.75rem; min-width: 0 }
.person > div { display: grid; justify-items: start; min-width: 0; overflow-wrap: anywhere }
.card > .person { flex: none; margin: 0 }
.person h2 { margin: 0; font-size: 1.2rem }
.person small { color: var(--muted-foreground) }
.person small a { color: inherit; white-space: nowrap }
.person > .avatar { flex: none; width: 2.5rem; height: 2.5rem; font-size: 0.9rem }

.passes {
  display: grid;
  grid-template-columns: repeat(auto-fill, minmax(min(14rem, 100%), 1fr));
  gap: 0.4rem;
  margin: 0;
  padding: 0;
  list-style: none;
}
.passes li {
  display: flex;
  align-items: center;
  gap: 0.75rem;
  padding: 0.5rem 0.75rem;
  border-radius: 0.6rem;
  background: var(--muted);
}
.passes li > div { display: grid; flex: 1; justify-items: start }
.passes li > svg { color: var(--primary-text) }
.passes small { color: var(--muted-foreground) }
.passes .badge { height: auto; white-space: normal }
.passes .void strong { text-decoration: line-through }

.bars > li { align-items: start }
.bars .cleared {
  display: grid;
  justify-items: start;
  margin-block: 0.4rem;
  padding: 0.4rem 0.6rem;
  border-radius: 0.6rem;
  background: var(--muted);
}

/* The gate is used on a phone, outdoors and in a hurry, so its targets are large. */
.gate-progress { min-width: 12rem }
.gate-progress progress { width: 100% }
.gate-filters {
  display: grid;
  grid-template-columns: minmax(0, 26rem) auto;
  justify-content: start;
  gap: 0.5rem;
}
.tiles {
  display: grid;
  grid-template-columns: repeat(auto-fill, minmax(min(19rem, 100%), 1fr));
  gap: 0.6rem;
  margin: 0;
  padding: 0;
  list-style: none;
}
[role=tabpanel] > .tiles { margin-top: 0.75rem }
.tile {
  display: grid;
  align-content: start;
  gap: 0.25rem;
  height: 100%;
  padding: 0.9rem 1rem;
  color: inherit;
  text-decoration: none;
}
.tile:hover { border-color: var(--primary) }
.tile h2 { font-size: 1.1rem }
.gate-card { width: min(30rem, 100vw); max-width: 100vw }
.gate-card header { display: flex; align-items: start; justify-content: space-between }
.gate-card header h2 { font-size: 1.5rem }
.gate-card h3 { margin: 0.5rem 0 -0.4rem }
.bar-warning, .refusal {
  display: flex;
  gap: 0.75rem;
  padding: 0.8rem 1rem;
  border-radius: var(--radius);
  background: #b42318;
  color: white;
}
.bar-warning svg, .refusal svg { flex: none; width: 1.4rem; height: 1.4rem }
.bar-warning .cleared { margin-top: 0.4rem; padding-top: 0.4rem; border-top: 1px solid #ffffff66 }
.candidates { display: grid; gap: 0.5rem; margin: 0; padding: 0; list-style: none }
.candidates li {
  display: flex;
  align-items: center;
  gap: 0.5rem;
  padding: 0.7rem 0.8rem;
  border-radius: var(--radius);
}
.candidates button { min-height: 2.9rem }
.candidates .reason { font-size: 0.85rem; font-weight: 600 }
.allowed li { background: light-dark(#e7f6ec, #12301e) }
.allowed .reason { color: light-dark(#166534, #86efac) }
.refused li { background: var(--muted) }
.refused .reason { color: light-dark(#b42318, #fda29b) }

/* A phone shows one child at a time, so one with a refusal comes first. */
.refusal p { min-width: 0; margin: 0; overflow-wrap: anywhere }
@media (width < 40rem) {
  .card:has(> .refusal) { order: -1 }
}

/* Calendars have a row for each week, from Monday to Friday. */
.calendar { display: grid; grid-template-columns: repeat(5, minmax(0, 1fr)); gap: 0.4rem }
.calendar.rota { grid-template-columns: repeat(5, minmax(0, 1fr)) auto }
.calendar.rota > .icon { align-self: center }
.pager { --gap: 0.4rem; margin-inline-start: auto; flex-wrap: nowrap }
.day {
  display: flex;
  flex-direction: column;
  align-items: stretch;
  justify-content: start;
  gap: 0;
  min-height: 4.25rem;
  padding: 0.5rem 0.6rem;
  border: 2px solid transparent;
  border-radius: 0.6rem;
  font-size: 0.875rem;
  line-height: 1.3;
  text-align: start;
  overflow-wrap: anywhere;
}
.day time { margin-bottom: 0.15rem; font-size: 0.75rem }
.day strong { font-weight: 600 }
.day.first, .day.ours {
  background: light-dark(#e2ebff, #1d2c52);
  color: light-dark(#1d3674, #cddbff);
}
.day.second, .day.helped {
  background: light-dark(#fff0c2, #43360f);
  color: light-dark(#5e4500, #ffe7a3);
}
.day.theirs { background: var(--muted); color: var(--muted-foreground) }
.day.closed { border: 2px dotted var(--border); color: var(--muted-foreground) }
.day.moved { border: 2px dashed currentColor }
.day[aria-current] { border-color: currentColor }
.day:disabled { opacity: 0.45 }
button.day:enabled:hover { filter: brightness(0.96) }
.other-choice { height: auto; white-space: normal; overflow-wrap: anywhere }

@media (width < 40rem) {
  .calendar { gap: 0.2rem; margin-inline: -0.6rem }
  .day { padding: 0.35rem 0.1rem; font-size: 0.72rem; text-align: center; overflow-wrap: normal }
  .day > * { overflow: hidden; text-overflow: ellipsis }
  .day time, .day small { font-size: inherit }
  .day time span { display: block; white-space: nowrap }
}

/* Schedules */
.schedules > li { align-items: start }
.schedules > li > div { min-width: 0 }
.cycle {
  display: grid;
  grid-template-columns: auto minmax(0, 1fr);
  align-items: baseline;
  gap: 0.3rem 0.9rem;
  margin: 0.4rem 0 0;
}
.cycle dd { margin: 0; overflow-wrap: anywhere }
.cycle dd span { display: block }
.week-fields { display: grid; gap: 0.3rem }
.week-fields .choices { display: grid; grid-template-columns: 2.2rem repeat(2, minmax(0, 1fr)) }
.week-fields .choices > span { align-self: center }
.week-fields label {
  align-content: center;
  align-items: center;
  gap: 0.35rem;
  min-height: 2.9rem;
  padding: 0.3rem 0.4rem;
  font-size: 0.9rem;
  line-height: 1.2;
  overflow-wrap: anywhere;
}
.week-fields input { margin: 0 }
.form-dialog:has(.preview) { width: 40rem }
.preview h3, .preview ul, .preview p { margin: 0; outline: 0 }
.preview p, .preview li { overflow-wrap: anywhere }

/* A household's name is never cut short here, since the office is checking whose day it is. */
.preview .day { min-height: 0; overflow-wrap: anywhere }
.preview .day.closed { background: none }

/* Forms */
.field-pair { display: grid; grid-template-columns: 1fr 1fr; gap: 1rem }
.hint { display: block; margin-top: 0.35rem; color: var(--muted-foreground) }
.choices { display: flex; flex-flow: row wrap; gap: 0.4rem }
.choices > label { padding: 0.45rem 0.7rem; border: 1px solid var(--border); border-radius: 0.6rem }
.choices > label:has(:checked) { border-color: var(--primary); background: var(--accent) }
.choices > .field-error { flex-basis: 100% }
.inline-form {
  display: grid;
  grid-template-columns: minmax(0, 1fr) auto;
  align-items: start;
  gap: 0.5rem;
}
.inline-form > button { margin-top: 1.7rem }
.form-dialog [role=combobox], .inline-form input { width: 100% }
.short-form { max-width: 30rem }
.form-dialog { width: 30rem }
.form-dialog > h2 { margin-bottom: 1rem }

/* Signing in */
.sign-in { width: 100%; max-width: 24rem; margin-inline: auto }
.frameless { padding-top: 10vh }
.sign-in button.primary { width: 100% }
.sign-in hgroup { text-align: center }
.sign-in .logo { margin: 0 auto 0.75rem; font-size: 1.75rem }
.signed-out { visibility: hidden }
.sign-in-again { width: 26rem; border: 0; background: none; box-shadow: none }
.sign-in-again[open] { display: grid; gap: 1rem }
.sign-in-again > .row { order: -1 }
.sign-in-again::backdrop { background: var(--background) }
