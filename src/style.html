<style>
  body { font: 16px/1.4 system-ui, sans-serif; max-width: 60rem; margin: 1rem auto; padding: 0 1rem; }
  nav { display: flex; justify-content: space-between; }
  table { border-collapse: collapse; width: 100%; font-variant-numeric: tabular-nums; }
  th, td { border-bottom: 1px solid #ddd; padding: 0.3rem 0.6rem 0.3rem 0; text-align: left; }
  small { color: #555; font-weight: normal; }
  .stale, #problem:not(:empty), #refusal:not(:empty) { background: #fff3cd; padding: 0.5rem; }
  @media print { nav, button { display: none; } }
</style>
