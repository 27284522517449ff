<style>
  :root { color-scheme: light dark; }
  body { max-width: 32rem; margin: 0 auto; padding: 1.5rem 1.25rem; font: 1.125rem/1.5 system-ui, sans-serif; overflow-wrap: anywhere; }
  h1 { font-size: 1.5rem; line-height: 1.25; }
  bdi { font-weight: bold; white-space: pre-wrap; }
  dd { margin: 0 0 0.75rem; }
  time, label { font-weight: bold; }
  input, button { display: block; box-sizing: border-box; width: 100%; margin: 0.25rem 0 1rem; padding: 0.75rem; border: 2px solid #767676; border-radius: 0.5rem; font: inherit; }
  input { font-family: ui-monospace, monospace; }
  button[value=approve] { border-color: #1a56b0; background: #1a56b0; color: white; }
</style>
