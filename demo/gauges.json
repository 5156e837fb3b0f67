[{"id": 1, "name": "ash-bridge", "key": "for the demo only, not a secret", "flood_level": 2000}]
