# transitions

A Stet package that makes wipes, irises and ink-bleed dissolves between illustrated scenes from gray masks, with transitions that readers can skip or reverse.
