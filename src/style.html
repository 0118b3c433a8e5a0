<style>
  body { margin: 0; font: 17px/1.5 system-ui, sans-serif; color: #1b2430; background: #f4f6f8; }
  header { display: flex; flex-wrap: wrap; gap: .5rem 1.25rem; align-items: center; padding: .75rem 1.5rem; color: #fff; background: #1b2430; }
  header a { color: #fff; }
  header form { margin-left: auto; }
  .brand { font-weight: 700; text-decoration: none; }
  main { max-width: 60rem; margin: 0 auto; padding: 0 1.5rem 3rem; overflow-wrap: anywhere; }
  a { color: #0b57b8; }
  table { border-collapse: collapse; margin: .75rem 0; background: #fff; }
  th, td { padding: .4rem .9rem; border: 1px solid #cfd6de; text-align: left; overflow-wrap: normal; }
  thead th { background: #e6ebf0; }
  label { display: block; margin: .75rem 0; }
  label input { display: block; width: min(24rem, 90%); }
  input, select, button { padding: .4rem .7rem; font: inherit; }
  button { border: 0; border-radius: 4px; color: #fff; background: #0b57b8; cursor: pointer; }
  button.quiet { color: #1b2430; background: #dbe1e8; }
  .alert { padding: .6rem 1rem; border-left: 5px solid #b3261e; background: #fde7e5; }
  .number { text-align: right; font-variant-numeric: tabular-nums; white-space: nowrap; }
  .unset { color: #5c6773; font-style: italic; }
  td input { width: 9rem; text-align: right; }
  input[aria-invalid=true] { border: 2px solid #b3261e; background: #fde7e5; }
  .wide { overflow-x: auto; }
  .wide th { white-space: nowrap; }
  .all th, .all td { border-bottom: 3px double #5c6773; background: #e6ebf0; }
  .choices { columns: 14rem; margin: .75rem 0; }
  .choices label { margin: 0; padding: .3rem 0; break-inside: avoid; }
  .choices input { display: inline; width: auto; margin-right: .6rem; }
  details { margin: 1rem 0; }
  summary { color: #0b57b8; cursor: pointer; }
  .changed td { font-weight: 700; background: #fff6d6; }
  blockquote { margin: .75rem 0; padding: .2rem 1rem; border-left: 4px solid #cfd6de; }
  .good { padding: .6rem 1rem; border-left: 5px solid #1d7a3c; background: #e3f4e8; }
  article { margin: 1rem 0; padding: .1rem 1.25rem; border: 1px solid #cfd6de; border-radius: 6px; background: #fff; }
  .actions { display: flex; gap: 2rem; align-items: last baseline; justify-content: space-between; }
  #not-live { position: sticky; top: 0; }
</style>
