svg { display: block; max-width: 100%; height: auto; margin-inline: auto; }
text { text-anchor: middle; user-select: none; }
polyline { fill: none; stroke: var(--branch); stroke-width: 1.25; stroke-linejoin: round; }
.couple { stroke: var(--gold); stroke-width: 2.5; }
.couple.parted { stroke: var(--destructive); stroke-dasharray: 3 3; }
.disc { fill: var(--status-fill); stroke: var(--status-edge); stroke-width: 1.5; transition: fill 0.3s; }
[data-status="tree_only"] .disc { stroke-dasharray: 2 3; }
.person { cursor: pointer; outline: none; }
.person:is(:hover, :focus-visible) .disc { stroke: var(--foreground); stroke-width: 3; }
.halo { fill: var(--gold); opacity: 0.4; }
.initial { font: 600 16px var(--font-heading); fill: var(--status-ink); }
.name { font-size: 12px; fill: var(--foreground); }
:is([data-status="uninvited"], [data-status="tree_only"]) .name { fill: var(--muted-foreground); }
.flag circle { fill: var(--flag); stroke: var(--card); stroke-width: 2; }
.flag text { font-size: 11px; font-weight: 700; fill: #2b1c00; }
