<style>
path, circle, rect { fill: none; stroke: #fff; stroke-linecap: round; stroke-linejoin: round }
text { fill: #fff; font-family: 'DejaVu Sans Mono', Menlo, Consolas, monospace }
.paper { fill: #143d77; stroke: none }
.grid { stroke-width: .5; stroke-opacity: .07 }
.heavy { stroke-width: 2.2 }
.medium { stroke-width: 1.2 }
.thin { stroke-width: .7; stroke-opacity: .85 }
.faint { stroke-width: .6; stroke-opacity: .4 }
.dashed { stroke-width: .8; stroke-opacity: .7; stroke-dasharray: 7 6 }
.chain { stroke-width: .6; stroke-opacity: .7; stroke-dasharray: 16 4 2 4 }
.iron { fill: #0f3265; stroke-width: 1.1; stroke-opacity: .7 }
.fitting { fill: #21508f; stroke-width: 1.4; stroke-opacity: .85 }
.water { fill: #3572bd; stroke-width: 1 }
.pool { fill: #3572bd; stroke: none }
.melted { opacity: .26 }
.blank { fill: #143d77; stroke-width: 1.3 }
.halo { stroke: #143d77; stroke-width: 4.5 }
.solid { fill: #fff; stroke: none }
.plain, .bold, .quiet { stroke: #143d77; stroke-width: 4; stroke-linejoin: round; paint-order: stroke }
.dim { opacity: .42 }
.bold { font-weight: bold }
.quiet { fill: #b4cbec }
</style>
