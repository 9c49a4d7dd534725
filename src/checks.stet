// What's measured of a meter's timing.
pub table Check | title: Str    | unit: Str {
  bit_length    | "bit length"  | "%"
  stop_bit      | "stop bit"    | "%"
  pause         | "pause"       | "ms"
  reply_delay   | "reply delay" | "ms"
}
