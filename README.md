# Gauge Memory Rescue
A UDP server that retrieves stream gauges' stored readings during short calls. SPEC.md describes it, and NOTES.md has its rules.
