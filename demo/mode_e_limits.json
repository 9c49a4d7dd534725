{
  "bit_length_percent": { "min": 97, "max": 103 },
  "pause_ms": { "max": 1500 },
  "reply_delay_ms": { "min": 200, "max": 1500 },
  "exceptions": [
    { "name": "frames", "when": { "kinds": ["frame"] }, "pause_ms": { "max": 25 }, "reply_delay_ms": { "max": 500 } },
    { "name": "quick", "when": { "quick": true }, "reply_delay_ms": { "min": 20, "max": 1500 } }
  ]
}
