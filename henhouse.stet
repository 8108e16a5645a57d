// Turns named readings into Modbus RTU requests, and decodes the replies. The caller keeps the
// serial port and the schedule.

must not panic

import ./request
