// Mode E's opening and some of its frames, for the tests that need them.
import /demo/checksums { frame_of }
import /demo/light { Light }

// The reader's address is 21, and the meter's is 03.
pub const connect = frame_of([0x03, 0x21, 0x93])
pub const disconnect = frame_of([0x03, 0x21, 0x53])
pub const accept = frame_of([0x21, 0x03, 0x73])
pub const reply_with_flag = frame_of([0x21, 0x03, 0x7e])

// Adds a session as far as the option select, with `gap` seconds between its messages. A speed code
// of 5 stands for 9600 baud.
pub fn open_mode_e(edit light: Light, speed_code: Int = 5, gap: F64 = 0.25) {
  light.send("/?!\r\n", 300.0, silence: gap)
  light.send("/ABC{speed_code}\\2M\r\n", 300.0, silence: gap)
  light.send("\x062{speed_code}2\r\n", 300.0)
}
