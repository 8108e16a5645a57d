# Henhouse Register Messages
A library for C that turns named readings into the fewest Modbus RTU requests, and decodes the replies into scaled values, flags and text, or the device's refusal. Your program keeps the serial port and the schedule.

## Build it, and try it
```sh
stet release henhouse.stet --lib c -o dist/c
cc -O2 -iquote dist/c hosts/c/poll.c dist/c/henhouse_rt.c dist/c/libhenhouse.a -pthread -o dist/poll
dist/poll house_temperature outside_temperature fan_running feed_used_kg
```
```text
request 11 04 00 00 00 08 f3 5c
  house_temperature: 21.7
  outside_temperature: no sensor
  fan_running: yes
request 11 04 00 0c 00 02 b3 58
  feed_used_kg: 1234.56
```
hosts/c/poll.c polls a pretend controller, and is the place to start from. dist/c/henhouse.h documents each type and function.

## Calling it
1. Describe the device in a `henhouse_RegisterMap`: its unit, the most registers that it sends at once, its forbidden ranges and its readings. Addresses are as they're sent, from 0.
2. Call `henhouse_plan` once, with the names that you want. You get a list of requests, or a failure that `henhouse_plan_error_text` puts into words. The map isn't needed after that.
3. At each poll, send each request's `henhouse_Request_frame`. The reply has `henhouse_Request_reply_size` bytes, or `henhouse_refusal_size` if it's a refusal.
4. Pass the whole reply to `henhouse_Request_decode`. You get a sample for each reading, the device's exception code, or the reason why the reply is bad.
5. Free each result with its `henhouse_drop_` function.

| Format | Registers | Its value | It's `absent` if |
|-|-|-|-|
| integer | 1 or 2, signed or unsigned, in either word order | `(raw * multiplier + offset) / divisor`, as a double | the raw number is in `missing` |
| float | 2, in either word order | the same | the raw number is in `missing`, a NaN or an infinity |
| flag | one bit of 1 | true or false | the whole register is in `missing` |
| text | up to the device's limit, in either byte order | its text, or `garbled` if it isn't UTF-8 | never |

**Discard late bytes before you send a request.** A Modbus RTU reply doesn't say which addresses it's from, so nothing can tell it from the reply to another request of the same unit, bank and size.

Names have to be UTF-8, and each enum has to be one of its constants. That's checked on every call, and a call that breaks it, or runs out of memory, aborts the process unless it's inside `henhouse_TRY`, as in poll.c.

## What's proved
- No request exceeds the device's limit or touches a forbidden address, and its bytes have the unit, function, address and count that were planned.
- Every wanted reading is fetched, with all of its registers in one request, and no other reading is returned.
- Planning fails only if the map has a mistake, a name is unknown, or a wanted reading is too wide or at a forbidden address. It always fails then.
- No plan has fewer requests: the first readings of any two can't share an allowed request.
- A reply is accepted exactly if its size, unit, function, byte count and checksum fit the request. A refusal gives its code, and is never taken for data.
- A reading is `absent` exactly if its registers in the reply hold one of its missing-value codes, so such a code is never a measurement or a flag.
- No map and no reply can make the library overflow, index out of range or panic, apart from the aborts above.

## What's only tested
- That the checksum is Modbus's CRC, against published frames and a plain version.
- The values themselves: signs, word order, scaling, flags and text.
- The order of the requests and samples, that no reading is returned twice, and that a request has no spare registers at its ends.
- `reply_size`, `names`, which failure is reported, and the messages.
- The C interface and the callers. hosts/c/checks.c decodes noise on several threads, and plans and polls every bit of every register in both banks. Those two million readings take about 10 seconds and 1 GB.

No real controller has been tried.
