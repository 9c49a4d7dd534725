// A made-up readout in mode C, for the demo and the tests.
import ./light { Light }

pub data Meter {
  clock: F64 = 1.0,         // Its speed, as a share of the right one.
  reply_delay: F64 = 0.25,  // In seconds.
  speed_code: Int = 5,      // What it announces. 5 stands for 9600 baud.
  baud: F64 = 9600.0,       // What it switches to.
  block: Text = "\x021.8.0(001234.5*kWh)\r\n!\r\n\x03\{",
}

pub fn readout(meter: Meter = Meter {}) -> Light {
  var light = Light()
  add_readout(edit light, meter)
  light
}

pub fn add_readout(edit light: Light, meter: Meter) {
  light.send("/?!\r\n", 300.0)
  light.wait(meter.reply_delay)
  light.send("/ABC{meter.speed_code}Demo\r\n", 300.0 * meter.clock)
  light.wait(0.25)
  light.send("\x060{meter.speed_code}0\r\n", 300.0)
  light.wait(meter.reply_delay)
  light.send(meter.block, meter.baud * meter.clock)
  light.wait(0.1)
}
