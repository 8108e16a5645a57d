# Notes

## Rules that must always hold
1. No request reads or writes more registers than the device allows.
2. No request touches a forbidden address, whether it reads or writes.
3. Every reading that I ask for is fetched, and no request splits a value that it fetches or writes. If that can't be done, I'm told, and get no requests.
4. A code meaning that a sensor is absent is never given to me as a measurement, or as a flag.
5. Only an undamaged reply that fits its request gives me values or confirms a write, and for a flag it has to have the same address and masks. A refusal is never taken for either, and a write answered by exception 4, 5 or 11 is never reported as refused or as confirmed. This rests on my daemon keeping late replies and echoes off the line.
6. Nothing that arrives on the serial line can crash my daemon.
7. A write changes only the registers of the numbers that I named and the bits of the flags that I named, and each then polls as the value that I was told, never as absent. Setting a number changes another number or text in the map only if the two have exactly the same registers.
8. A write never stores anything that no number in the setting's range would store. No number outside the range is accepted, except that a float takes a finite number that would be stored, bit for bit, as an end of its range would be.
9. Built as the README says, a map is refused if it has a fraction in a multiplier, an offset or a divisor, or in an integer's or a flag's code.

## Other rules
### The map
- A mistake anywhere in the map fails a plan to poll or to write, even if nothing is asked for. The mistakes are a number out of range, a backward forbidden range, a repeated name, a multiplier or divisor of 0, a missing-value code that the registers can't hold, a writable text or input register, a setting's range that's backward or not finite, and the overlaps that README.md rules out.
- Units run from 1 to 247. A broadcast gets no reply, so it can't be read.
- The write limit is from 1 to 123. It's ignored in a map that has no settings.
- There are no coils, and no 64-bit or BCD numbers.
- An integer's or a flag's missing-value code may be written signed or unsigned, and is compared after the words are put in order. A float's is compared bit for bit, so -0.0 isn't 0.0.
- Names are compared exactly.

### Polling
- A request may read any address that the map doesn't forbid, even that of a reading that isn't wanted. For a controller that refuses unlisted addresses, the map has to forbid its gaps.
- The fewest requests may not be the least time on the wire: readings at 0, 124 and 125 are fetched as 0-124 and 125. A request may also start or end inside a value that another request fetches whole. Two flags of one register can come from different requests, if a wider reading is listed between them.
- A name that's wanted twice is returned once, and wanting nothing gives no requests.
- Text ends at its first zero byte, and loses the spaces at its end. A garbled text doesn't spoil the other readings in its reply.

### Writing
- One bad change fails them all, and there are no requests. A change is bad if its name is unknown, not writable or given twice, if the setting is wider than one write or has a forbidden register, or if the number is out of range by rule 8, isn't finite, doesn't fit the registers or would be stored as a missing-value code. If several faults apply, any one may be reported. A number is never clamped or wrapped, and no changes give no requests.
- A setting that's too wide to poll may still be written. A mask write counts as one register against the write limit.
- The raw number is `(number * divisor - offset) / multiplier`, in doubles, so 0.145 in hundredths is written as 0.14. An integer's is rounded to the nearest whole number, with halves away from zero, and a float's to the nearest 32-bit float.
- An end of a range that no finite float can hold gives no exception to rule 8, and an end that's stored as 0.0 gives none to a number that's stored as -0.0.
- A flag takes 1 and 0 only where its range allows, and takes -0.0 as 0. Any other number in its range fails as `does_not_fit`.
- A flag fails as `missing_code` if one of its own codes has all the named bits of its register as they're asked for. The codes of a flag that isn't named don't count. If the device can never really reach the code that way, map the bit twice: once with its codes, to poll it, and once as writable with none.
- For those two faults, a flag has messages of its own. The failure's `is_flag` says whether it's about a flag.

### Replies
- A reply has to be exactly one frame, with no stray byte after it. One that's cut short usually fails as `bad_checksum`, since that's tested before its size.
- An exception code that the standard doesn't name is a refusal like any other.
