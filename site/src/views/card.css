main { display: grid; place-items: center; min-height: 100dvh; padding: 1rem; font-size: 1.2rem; }
main .invitation { width: min(100%, 34rem); }

.invitation {
  padding: 2.4em 1.8em;
  text-align: center;
  overflow-wrap: anywhere;
  background: light-dark(#fffefa, #1d1b18);
  outline: 1px solid color-mix(in srgb, var(--gold) 55%, transparent);
  outline-offset: -0.7em;
  box-shadow: 0 1px 2px #0002, 0 8px 24px -12px #0004;
}

p { margin: 0; font: 1em/1.35 var(--font-heading); text-wrap: balance; }
h2 { margin-top: 0.5em; font-size: 2.3em; font-style: italic; color: var(--primary-text); }
h3 { font-size: 1.25em; }
svg { display: block; width: 8em; margin: 1em auto 0; fill: var(--gold); }
.addressees { font-size: 0.8em; letter-spacing: 0.1em; text-transform: uppercase; }
.request { font-style: italic; }
.note { margin-top: 1.1em; padding-block: 0.7em; border-block: 1px solid color-mix(in srgb, var(--gold) 55%, transparent); }
.note p:first-child { color: var(--primary-text); font-style: italic; }
.note p + p { margin-top: 0.35em; font-size: 0.9em; }
.entry { margin-top: 1.1em; }
.entry p { color: var(--muted-foreground); }
.entry .only { color: var(--primary-text); font-style: italic; }
