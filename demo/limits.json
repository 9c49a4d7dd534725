{
  "bit_length_percent": { "min": 97, "max": 103 },
  "pause_ms": { "max": 1500 },
  "reply_delay_ms": { "min": 200, "max": 1500 }
}
