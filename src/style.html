<style>
svg { font-family: Helvetica, Arial, "Liberation Sans", sans-serif; color: #1f2933 }
text { fill: currentColor }
.title { font-size: 20px; font-weight: bold }
.name { font-size: 13px; font-weight: bold }
.note { font-size: 12px }
.temperature { font-size: 13px }
.muted { color: #5c6773 }
.hot { color: #c62f26 }
.cold { color: #1663b8 }
.flagged { color: #a85400 }
.paper { fill: #fff }
.stream { fill: none; stroke: currentColor; stroke-width: 3 }
.arrow { fill: currentColor }
.column { fill: #f3f5f7 }
.link { fill: none; stroke: currentColor; stroke-width: 2 }
.link.flagged { stroke: #ee8a00; stroke-width: 4 }
.end { fill: #fff; stroke: currentColor; stroke-width: 2 }
.end.flagged { fill: #ffc233 }
.mark { stroke: #1f2933; stroke-width: 2.5; stroke-linecap: round }
</style>
