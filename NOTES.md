# Notes

## Open questions
- **Which Modbus?** SPEC.md speaks of a serial port and checksums, so the frames are Modbus RTU. It speaks only of reading registers, so there are no writes and no coils.
- **May a request read an address that the map doesn't mention?** We say yes, unless the map forbids it. For a controller that refuses unlisted addresses, the map has to forbid its gaps.
- **Is "a small set" the fewest requests, or the least time on the wire?** We make the fewest requests, even if one then reads many registers that nobody wants.

## Rules that must always hold
1. No request asks for more registers than the device allows.
2. No request touches a forbidden address.
3. Every reading that I ask for is fetched, with all of its registers in one request. If that can't be done, I'm told, and get no requests.
4. A code meaning that a sensor is absent is never given to me as a measurement, or as a flag.
5. I get values only from an undamaged reply that fits the request. A refusal is never taken for data.
6. Nothing that arrives on the serial line can crash my daemon.
