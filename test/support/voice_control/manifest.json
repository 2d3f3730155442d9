{
  "name": "Presses buttons as voice control does",
  "version": "1",
  "manifest_version": 3,
  "automation": { "desktop": true },
  "background": { "service_worker": "worker.js" }
}
