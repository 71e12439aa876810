@import "stet/look";

@palette { color: #6d3fd6 }

:root {
  --cleared: light-dark(#15794c, #4fc98d);
  --uncleared: light-dark(#cc2f3f, #ff7a85);
}

.brand > span { display: grid; max-width: 14rem; line-height: 1.2 }
.brand > span > * { overflow: hidden; text-overflow: ellipsis; white-space: nowrap }
.brand small { color: var(--muted-foreground); font-size: 0.6875rem; font-weight: 400 }

/* A timeline is drawn on a dark panel, as it is in an editing program. */
.suite { background: var(--card); color: var(--foreground) }

.thirds { --column-width: 15rem; --gap: 1rem; align-items: stretch }
.labeled { --gap: 0.375rem }
.short-form { max-width: 28rem }
.choices { justify-content: end }

/* Two fields side by side, such as a first and a last frame. */
.pair { display: grid; grid-template-columns: 1fr 1fr; gap: 0.75rem; align-items: start }

.lines { display: grid; justify-items: start }

.refusal { max-width: 40rem; margin: 4rem auto; padding-inline: 1rem }
.sign-in { width: 100%; max-width: 24rem; margin-inline: auto }
.signed-out { visibility: hidden }
.sign-in-again { width: 26rem; border: 0; background: none; box-shadow: none }
.sign-in-again[open] { display: grid; gap: 1rem }
.sign-in-again > .row { order: -1 }
.sign-in-again::backdrop { background: var(--background) }
fieldset[name=code] { display: contents }
