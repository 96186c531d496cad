<svg xmlns="http://www.w3.org/2000/svg" width="740" height="354" viewBox="0 0 740 354">
<title>Heat recovery grid</title>
<style>
svg { font-family: Helvetica, Arial, "Liberation Sans", sans-serif; color: #1f2933 }
text { fill: currentColor }
.title { font-size: 20px; font-weight: bold }
.name { font-size: 13px; font-weight: bold }
.note { font-size: 12px }
.temperature { font-size: 13px }
.muted { color: #5c6773 }
.hot { color: #c62f26 }
.cold { color: #1663b8 }
.flagged { color: #a85400 }
.paper { fill: #fff }
.stream { fill: none; stroke: currentColor; stroke-width: 3 }
.arrow { fill: currentColor }
.column { fill: #f3f5f7 }
.link { fill: none; stroke: currentColor; stroke-width: 2 }
.link.flagged { stroke: #ee8a00; stroke-width: 4 }
.end { fill: #fff; stroke: currentColor; stroke-width: 2 }
.end.flagged { fill: #ffc233 }
.mark { stroke: #1f2933; stroke-width: 2.5; stroke-linecap: round }
</style>
<rect class="paper" width="740" height="354"/>
<text class="title plain" x="28" y="44" text-anchor="start">Heat recovery grid</text>
<text class="note muted" x="28" y="66" text-anchor="start">2 exchangers · 1 link bent where the orders conflict · 1 below the minimum gap of 25 °C</text>
<text class="note plain" x="28" y="84" text-anchor="start">recovered: 100 kW</text>
<text class="note plain" x="28" y="102" text-anchor="start">heating: 100 kW, least 90 kW</text>
<text class="note plain" x="28" y="120" text-anchor="start">cooling: 20 kW, least 10 kW</text>
<text class="note plain" x="28" y="138" text-anchor="start">pinch: hot 35 °C, cold 10 °C</text>
<rect class="column" x="281" y="156" width="34" height="170" rx="8"/>
<rect class="column" x="382" y="156" width="34" height="170" rx="8"/>
<rect class="column" x="524" y="156" width="34" height="170" rx="8"/>
<text class="name hot" x="115" y="186" text-anchor="end">Peel &amp; pulp</text>
<text class="note muted" x="115" y="202" text-anchor="end">2 kW/°C</text>
<line class="stream hot" x1="127" y1="188" x2="698" y2="188"/>
<polygon class="arrow hot" points="712,188 698,182 698,194"/>
<text class="temperature hot" x="247" y="178" text-anchor="middle">90 °C</text>
<text class="temperature hot" x="348" y="178" text-anchor="middle">60 °C</text>
<text class="temperature hot" x="591" y="178" text-anchor="middle">40 °C</text>
<g class="utility">
<circle class="end cold" cx="635" cy="188" r="10"/>
<text class="name cold" x="635" y="193" text-anchor="middle">C</text>
<text class="note plain" x="625" y="213" text-anchor="start">20 kW</text>
<text class="temperature hot" x="678" y="178" text-anchor="middle">30 °C</text>
</g>
<text class="name cold" x="115" y="258" text-anchor="end">Wash water</text>
<text class="note muted" x="115" y="274" text-anchor="end">4 kW/°C</text>
<line class="stream cold" x1="712" y1="260" x2="141" y2="260"/>
<polygon class="arrow cold" points="127,260 141,254 141,266"/>
<text class="temperature cold" x="591" y="250" text-anchor="middle">10 °C</text>
<text class="temperature cold" x="470" y="250" text-anchor="middle">25 °C</text>
<text class="temperature cold" x="247" y="250" text-anchor="middle">35 °C</text>
<g class="utility">
<circle class="end hot" cx="204" cy="260" r="10"/>
<text class="name hot" x="204" y="265" text-anchor="middle">H</text>
<text class="note plain" x="214" y="285" text-anchor="end">100 kW</text>
<text class="temperature cold" x="161" y="250" text-anchor="middle">60 °C</text>
</g>
<g class="exchanger">
<title>E1</title>
<path class="link plain" d="M 298 188 V 215 Q 298 221 304 221 H 535 Q 541 221 541 227 V 260"/>
<circle class="end plain" cx="298" cy="188" r="10"/>
<circle class="end plain" cx="541" cy="260" r="10"/>
<text class="name plain" x="531" y="285" text-anchor="start">E1</text>
<text class="note plain" x="531" y="300" text-anchor="start">60 kW</text>
<text class="note muted" x="531" y="315" text-anchor="start">gap 50 °C</text>
</g>
<g class="exchanger">
<title>E2</title>
<path class="link flagged" d="M 399 188 V 260"/>
<circle class="end flagged" cx="399" cy="188" r="10"/>
<path class="mark" d="M 399 183 v 6 m 0 4 v 0"/>
<circle class="end flagged" cx="399" cy="260" r="10"/>
<path class="mark" d="M 399 255 v 6 m 0 4 v 0"/>
<text class="name flagged" x="389" y="285" text-anchor="start">E2</text>
<text class="note plain" x="389" y="300" text-anchor="start">40 kW</text>
<text class="note flagged" x="389" y="315" text-anchor="start">gap 15 °C, too low</text>
</g>
</svg>
