# Notes

## Open questions
- **Which Modbus?** SPEC.md speaks of a serial port and checksums, so the frames are Modbus RTU. It speaks only of reading registers, so there are no writes and no coils.
- **May a request read an address that the map doesn't mention?** We say yes, unless the map forbids it. For a controller that refuses unlisted addresses, the map has to forbid its gaps.
- **Is "a small set" the fewest requests, or the least time on the wire?** We make the fewest requests, even if one then reads many registers that nobody wants. Among plans with that many requests, we don't look for the quickest: readings at 0, 124 and 125 are fetched as 0-124 and 125, where 0 and 124-125 would read 3 registers instead of 126.
- **Does a controller mind a request that ends or starts inside one of its values?** We assume not. Each wanted value is whole in one request, but another request may read half of it, as when a flag shares its first register. The alternative is never to cut a value of the map, which can take more registers or requests.
- **Can the daemon keep late replies and echoes off the line?** We assume so. Rule 5 rests on it, since either can be the same bytes as a true reply. A late reply of 1234.56 kg of feed decodes as 3,795,845,121 eggs in poll.c's map. The first seven bytes of the echo of unit 17's request for holding register 672 decode as 40960. The library could pad or move requests to make these rarer, at the cost of reading registers that nobody wants.
- **Which number formats do the controllers use?** We read 16-bit and 32-bit integers and 32-bit floats, which a double holds exactly. There are no 64-bit or BCD numbers.
- **Is a list of exact codes on each number or flag enough to tell that a sensor is absent?** We say yes. So a float that lists 0.0 still gives a measurement for -0.0, a flag doesn't share the codes of other readings in its register, and a text is never absent. There are no ranges of codes.

## Rules that must always hold
1. No request asks for more registers than the device allows.
2. No request touches a forbidden address.
3. Every reading that I ask for is fetched, with all of its registers in one request. If that can't be done, I'm told, and get no requests.
4. A code meaning that a sensor is absent is never given to me as a measurement, or as a flag.
5. I get values only from an undamaged reply that fits the request. A refusal is never taken for data.
6. Nothing that arrives on the serial line can crash my daemon.

## Other rules
- A mistake anywhere in the map fails the plan, even in a reading that isn't wanted. The mistakes are a number out of range, a backward forbidden range, a repeated name, a multiplier or divisor of 0, and a missing-value code that the registers can't hold.
- A reading that's too wide, or at a forbidden address, fails the plan only if it's wanted, so one map can serve houses with different modules.
- Names are compared exactly. A name that's wanted twice is returned once, and wanting nothing gives no requests.
- Requests for holding registers come before those for input registers. Requests and samples are in order of address, and readings at one address are in the map's order.
- Units run from 1 to 247. A broadcast gets no reply, so it can't be read.
- An integer's or a flag's missing-value code may be written signed or unsigned, and is compared after the words are put in order and before scaling. A float's is compared bit for bit, so -0.0 isn't 0.0.
- Text ends at its first zero byte, and loses the spaces at its end. A garbled text doesn't spoil the other readings in its reply.
- A reply has to be exactly one frame, with no echo before it and no stray byte after it. If it has five bytes or more, its checksum is tested first, so one that's cut short usually fails as `bad_checksum`.
- Any exception code is passed on as a refusal, including those that the standard doesn't name.
