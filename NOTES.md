# Notes

## Open questions
- **May a setting be written if it's too wide to poll?** We say yes, since only the write limit is among the reasons to refuse one. It takes a 32-bit setting on a device that sends one register at a time and takes two. A poll for it fails as too wide, so rule 7 can't be seen to hold there.

## Rules that must always hold
1. No request reads or writes more registers than the device allows.
2. No request touches a forbidden address, whether it reads or writes.
3. Every reading that I ask for is fetched, with all of its registers in one request. If that can't be done, I'm told, and get no requests.
4. A code meaning that a sensor is absent is never given to me as a measurement, or as a flag.
5. I get values only from an undamaged reply that fits the request. A refusal is never taken for data.
6. Nothing that arrives on the serial line can crash my daemon.
7. A write changes only the registers of the settings that I named, and each then polls as the value that I was told, never as absent.
8. No number outside a setting's range is accepted.
9. No write splits a value, and only an undamaged reply that fits a write confirms it.

## Other rules
### The map
- A mistake anywhere in the map fails a plan to poll or to write, even if nothing is asked for. The mistakes are a number out of range, a backward forbidden range, a repeated name, a multiplier or divisor of 0, a missing-value code that the registers can't hold, a writable flag, text or input register, a setting's range that's backward or not finite, and two settings that share a register.
- The write limit is from 1 to 123. It's ignored in a map that has no settings.
- A reading that isn't writable may share a setting's registers, and then changes with it.
- There are no coils, and no 64-bit or BCD numbers.

### Polling
- A request may read any address that the map doesn't forbid. For a controller that refuses unlisted addresses, the map has to forbid its gaps.
- A plan has the fewest requests, which may not be the least time on the wire: readings at 0, 124 and 125 are fetched as 0-124 and 125. A request may also start or end inside a value that another request fetches whole.
- A reading that's too wide, or at a forbidden address, fails the plan only if it's wanted, so one map can serve houses with different modules.
- Names are compared exactly. A name that's wanted twice is returned once, and wanting nothing gives no requests.
- Requests for holding registers come before those for input registers. Requests and samples are in order of address, and readings at one address are in the map's order.
- Units run from 1 to 247. A broadcast gets no reply, so it can't be read.
- An integer's or a flag's missing-value code may be written signed or unsigned, and is compared after the words are put in order and before scaling. A float's is compared bit for bit, so -0.0 isn't 0.0. Each reading has only its own codes, even if it shares a register.
- Text ends at its first zero byte, and loses the spaces at its end. A garbled text doesn't spoil the other readings in its reply.

### Writing
- One bad change fails them all, and there are no requests. A change is bad if its name is unknown, not writable or given twice, if the setting is wider than one write or has a forbidden register, or if the number is outside the range, isn't finite, doesn't fit the registers or would be stored as a missing-value code. If several faults apply, any one may be reported. A number is never clamped or wrapped, and no changes give no requests.
- The raw number is `(number * divisor - offset) / multiplier`, in doubles. An integer's is rounded to the nearest whole number, with halves away from zero, and the value that results has to be in the range too. A float's is rounded to the nearest 32-bit float, and only the number given is held against the range.
- Requests, and the settings in each, are in order of address. Settings with no gap between them share a request: from the lowest address up, each takes as many whole settings as the write limit allows. One register is written by function 6, and more by function 16.

### Replies
- Keeping late replies and echoes off the line is the daemon's job. Rules 5 and 9 rest on that.
- A reply has to be exactly one frame, with no echo before it and no stray byte after it. If it has five bytes or more, its checksum is tested first, so one that's cut short usually fails as `bad_checksum`.
- Any exception code is passed on as a refusal, including those that the standard doesn't name.
- A bad reply to a write has the same reasons as one to a read, in the same order, and then one more: it confirms another address, count or value.
