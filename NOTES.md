# Notes

## Open questions
- **Is it enough that a float's code of -999.9 is allowed as `-999.9f`?** We say yes. The compiler option behind rule 12 also refuses to round a double to a float, so with gcc, `LIST(float, -999.9)` doesn't compile until it has its `f`. The other way is for the library to take every scale and code as a double and check it, and then each `LIST(int64_t, …)` in your maps would have to change.

## Rules that must always hold
1. No request reads or writes more registers than the device allows.
2. No request touches a forbidden address, whether it reads or writes.
3. Every reading that I ask for is fetched, with all of its registers in one request. If that can't be done, I'm told, and get no requests.
4. A code meaning that a sensor is absent is never given to me as a measurement, or as a flag.
5. I get values only from an undamaged reply that fits the request. A refusal is never taken for data.
6. Nothing that arrives on the serial line can crash my daemon.
7. A write changes only the registers of the settings that I named, and each then polls as the value that I was told, never as absent.
8. No number outside a setting's range is accepted, except that a float takes a finite number that would be stored, bit for bit, as an end of its range would be.
9. No write splits a value, and only an undamaged reply that fits a write confirms it.
10. Switching a flag leaves the other bits of its register as they were.
11. Only an undamaged reply with the same address and masks confirms that a flag was switched.
12. Built as the README says, a map is refused if it has a fraction in a multiplier, an offset or a divisor, or in an integer's or a flag's code.
13. A write answered by exception 4, 5 or 11 is never reported as refused or as confirmed.
14. Setting a number changes another number or text in the map only if the two have exactly the same registers.
15. A write never stores anything that no number in the setting's range would store.

## Other rules
### The map
- A mistake anywhere in the map fails a plan to poll or to write, even if nothing is asked for. The mistakes are a number out of range, a backward forbidden range, a repeated name, a multiplier or divisor of 0, a missing-value code that the registers can't hold, a writable text or input register, a setting's range that's backward or not finite, two settings that share a register, unless they're flags with different bits, and a writable number that shares a holding register with a number or a text that isn't writable, unless they have exactly the same registers.
- Otherwise a reading that isn't writable may share a setting's registers, and then changes with it.
- The write limit is from 1 to 123. It's ignored in a map that has no settings.
- A setting that's too wide to poll may still be written.
- There are no coils, and no 64-bit or BCD numbers.

### Polling
- A request may read any address that the map doesn't forbid. For a controller that refuses unlisted addresses, the map has to forbid its gaps.
- A plan has the fewest requests, which may not be the least time on the wire: readings at 0, 124 and 125 are fetched as 0-124 and 125. A request may also start or end inside a value that another request fetches whole. Two flags of one register can come from different requests, if a wider reading is listed between them.
- A reading that's too wide, or at a forbidden address, fails the plan only if it's wanted, so one map can serve houses with different modules.
- Names are compared exactly. A name that's wanted twice is returned once, and wanting nothing gives no requests.
- Requests for holding registers come before those for input registers. Requests and samples are in order of address, and readings at one address are in the map's order.
- Units run from 1 to 247. A broadcast gets no reply, so it can't be read.
- An integer's or a flag's missing-value code may be written signed or unsigned, and is compared after the words are put in order and before scaling. A float's is compared bit for bit, so -0.0 isn't 0.0. Each reading has only its own codes, even if it shares a register.
- Text ends at its first zero byte, and loses the spaces at its end. A garbled text doesn't spoil the other readings in its reply.

### Writing
- One bad change fails them all, and there are no requests. A change is bad if its name is unknown, not writable or given twice, if the setting is wider than one write or has a forbidden register, or if the number is out of range by rule 8, isn't finite, doesn't fit the registers or would be stored as a missing-value code. If several faults apply, any one may be reported. A number is never clamped or wrapped, and no changes give no requests.
- The raw number is `(number * divisor - offset) / multiplier`, in doubles. An integer's is rounded to the nearest whole number, with halves away from zero, and the value that results has to be in the range too. A float's is rounded to the nearest 32-bit float, and the value that results may be outside the range. An end that no finite float can hold gives no exception to rule 8, and an end that's stored as 0.0 gives none to a number that's stored as -0.0.
- A flag takes 1 for on and 0 (or -0.0) for off, where its range allows. Any other number in its range fails as `does_not_fit`, and isn't rounded.
- A flag isn't switched if that could leave one of its own codes in its register. It fails as `missing_code` if such a code has all the named bits of its register as they're asked for. The codes of a flag that isn't named don't count. If the device can never really reach the code that way, map the bit twice: once with its codes, to poll it, and once as writable with none.
- For those two faults, a flag has messages of its own. The failure's `is_flag` says whether it's about a flag.
- Requests, and the settings in each, are in order of address. Numbers with no gap between them share a request: from the lowest address up, each takes as many whole settings as the write limit allows. One register is written by function 6, and more by function 16.
- The named flags of one register share a request of function 22, the mask write, and are listed from the lowest bit up. It holds no other setting, and counts as one register against the write limit.

### Replies
- Keeping late replies and echoes off the line is the daemon's job. Rules 5, 9 and 11 rest on that.
- A reply has to be exactly one frame, with no echo before it and no stray byte after it. If it has five bytes or more, its checksum is tested first, so one that's cut short usually fails as `bad_checksum`.
- Any exception code is passed on as a refusal, including those that the standard doesn't name, except 4, 5 and 11 to a write.
- A bad reply to a write has the same reasons as one to a read, in the same order, and then these: it confirms another address, count or value, or it's exception 4, 5 or 11. A mask counts as a value.
