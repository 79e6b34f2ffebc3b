<style>
  body { font: 15px/1.5 system-ui, sans-serif; color: #1f2933; max-width: 78rem; margin: 1.5rem auto; padding: 0 1rem; }
  nav { display: flex; justify-content: space-between; }
  label { display: block; margin: 0.75rem 0; }
  h2 { margin: 2rem 0 0; }
  table { border-collapse: collapse; font-variant-numeric: tabular-nums; }
  th, td { padding: 0.3rem 0.8rem; border-bottom: 1px solid #d9e2ec; text-align: right; }
  th:first-child, td:first-child { text-align: left; padding-left: 0; }
  .groups > * { padding-bottom: 0; border: 0; text-align: center; vertical-align: bottom; }
  .changes { text-align: left; }
  .charts { display: grid; grid-template-columns: repeat(auto-fill, minmax(22rem, 1fr)); gap: 1.5rem; }
  figure { margin: 0; }
  figcaption { color: #52606d; font-size: 0.9em; }
  svg { display: block; margin: 0.3rem 0; background: #f5f7fa; overflow: visible; }
  line { stroke: currentColor; stroke-dasharray: 5 4; }
  .depth { fill: #9fc3ec; stroke: #1f62b3; stroke-width: 1.5; stroke-linejoin: round; }
  .high { color: #c2371b; }
  .low { color: #18794e; }
  .warning { margin: 0.3rem 0; padding: 0.1rem 0.4rem; color: #6b4400; background: #fff3cd; }
</style>
