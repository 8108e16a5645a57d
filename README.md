# Henhouse Register Messages
This is a library for a C daemon that talks to climate and feed controllers over Modbus RTU. You describe a device's registers in a map, and ask for readings by name. The library plans the fewest requests, and decodes the replies into scaled values, flags and text, or the device's refusal. It also changes settings and switches flags from the same map. Your daemon keeps the serial port and the schedule.

## Poll a controller
This whole program, hosts/c/first_poll.c, describes a device, plans the requests for three of its readings, and prints their values.
```c
#include <stdio.h>

#include "controller.h"  // A pretend device, which stands in for your serial port.
#include "henhouse.h"
#include "literals.h"    // TEXT, LIST and the other shorthand for a map.

static const henhouse_RegisterMap map = {
    .unit = 17,
    .max_registers = 32,
    .readings = LIST(
        henhouse_Reading,
        {TEXT("inside"), henhouse_Bank_input, 0,
         .format = INTEGER(.encoding = henhouse_Encoding_int16, .scale = DIVIDED_BY(10),
                           .missing = LIST(int64_t, 0x8000))},
        {TEXT("outside"), henhouse_Bank_input, 1,
         .format = INTEGER(.encoding = henhouse_Encoding_int16, .scale = DIVIDED_BY(10),
                           .missing = LIST(int64_t, 0x8000))},
        {TEXT("fan"), henhouse_Bank_input, 7, .format = FLAG(.bit = 0)}),
};

static const Controller device = {
    .unit = 17, .max_registers = 32, .registers[INPUT] = {217, 0x8000, [7] = 1}};

static void complain(henhouse_Text message) {
  fprintf(stderr, "%.*s\n", SHOW(message));
  henhouse_drop_Text(&message);
}

static void print_samples(henhouse_SampleList samples) {
  for (size_t i = 0; i < samples.size; i++) {
    henhouse_Value value = samples.data[i].value;
    printf("%.*s: ", SHOW(samples.data[i].name));
    if (value.kind == henhouse_Value_measurement) printf("%g\n", value.measurement);
    if (value.kind == henhouse_Value_flag) puts(value.flag ? "on" : "off");
    if (value.kind == henhouse_Value_absent) puts("no sensor");
  }
}

int main(void) {
  henhouse_TextSlice wanted = LIST(henhouse_Text, TEXT("inside"), TEXT("outside"), TEXT("fan"));
  henhouse_RequestListOrPlanError plan = henhouse_plan(&map, wanted);
  if (plan.kind == henhouse_RequestListOrPlanError_failed) {
    complain(henhouse_plan_error_text(&plan.failed));
    henhouse_drop_PlanError(&plan.failed);
    return 1;
  }

  // A daemon keeps the plan, and runs this loop at each poll.
  for (size_t i = 0; i < plan.ok.size; i++) {
    uint8_t bytes[256];
    henhouse_U8Array8 frame = henhouse_Request_frame(&plan.ok.data[i]);
    size_t size = exchange(&device, frame.data, bytes);

    henhouse_ReplyOrBadReply reply =
        henhouse_Request_decode(&plan.ok.data[i], (henhouse_Bytes){bytes, size});
    if (reply.kind == henhouse_ReplyOrBadReply_failed) {
      complain(henhouse_bad_reply_text(reply.failed));
      continue;
    }

    if (reply.ok.kind == henhouse_Reply_refused) complain(henhouse_refusal_text(reply.ok.refused));
    else print_samples(reply.ok.samples);
    henhouse_drop_Reply(&reply.ok);
  }
  henhouse_drop_RequestList(&plan.ok);
}
```
Build the library and the program from the top of this project, and run it:
```sh
stet release henhouse.stet --lib c -o dist/c
cc -O2 -Werror=float-conversion -iquote dist/c hosts/c/first_poll.c dist/c/henhouse_rt.c dist/c/libhenhouse.a -pthread -o dist/first_poll
dist/first_poll
```
```text
inside: 21.7
outside: no sensor
fan: on
```
Each reply gives a sample for each of its request's readings, the device's exception code, or the reason why it's bad. hosts/c/poll.c is a fuller caller, and dist/c/henhouse.h documents each type and function. NOTES.md has the finer rules. Before you use a real line, read [What your daemon must do](#what-your-daemon-must-do).

## Describe a device
A map gives the device's unit, the most registers that it sends at once, its forbidden ranges and its readings. Addresses are as they're sent, from 0. A plan doesn't need the map once it's made. Each reading has one of these formats:

| Format | Registers | Its value | It's `absent` if |
|-|-|-|-|
| integer | 1 or 2, signed or unsigned, in either word order | `(raw * multiplier + offset) / divisor`, as a double | the raw number is in `missing` |
| float | 2, in either word order | the same | the raw number is in `missing`, a NaN or an infinity |
| flag | one bit of 1 | true or false | the whole register is in `missing` |
| text | up to the device's limit, in either byte order | its text, or `garbled` if it isn't UTF-8 | never |

A multiplier, an offset, a divisor, and an integer's or a flag's code are whole numbers, so write fractions like this:

| For | Write |
|-|-|
| raw × 2.5 | `.scale = {.multiplier = 5, .offset = 0, .divisor = 2}` |
| raw + 0.5 | `.scale = {.multiplier = 2, .offset = 1, .divisor = 2}`, since the offset is divided too |
| raw / 327.67 | `.scale = {.multiplier = 100, .offset = 0, .divisor = 32767}` |
| an integer in tenths that shows -999.9 when it's absent | `.missing = LIST(int64_t, -9999)`, since a code is the raw number, before scaling |
| a float that holds -999.9 when it's absent | `.missing = LIST(float, -999.9f)`. Keep the `f`, or the compiler refuses to round it |

**A float's code is its number, and not its bits.** If a manual gives the code as 0xC61C3C00, write `-9999.0f`. `LIST(float, 0xC61C3C00)` compiles, but is the number 3,323,739,136, so the absent sensor would poll as -9999.

**A code counts only for the reading that lists it.** So a flag with no codes is never `absent`, even if its status word is.

## Change settings
A setting is an integer, a float or a flag in the holding registers that has a `writable` range, in the units that a poll returns, such as `.writable = BETWEEN(15, 32)`. A map that has one also needs `max_write_registers`. A map that leaves out both has no settings.

1. Call `henhouse_plan_writes` with the map and a `henhouse_Change` for each setting, such as `{TEXT("target"), 21.5}`. A flag takes 1 for on and 0 for off, and any other number fails. You get a list of requests, or a failure that `henhouse_write_error_text` puts into words.
2. Send each request's `henhouse_WriteRequest_frame`, and pass the reply to `henhouse_WriteRequest_check_reply`. You get a confirmation, a refusal or a bad reply.
3. Call `henhouse_WriteRequest_settings` for the value that each setting really holds, after rounding.

One register is written by function 6, and several by function 16. Flags use function 22, the mask write, which leaves the register's other bits as they were. hosts/c/set.c is a whole caller:
```sh
cc -O2 -Werror=float-conversion -iquote dist/c hosts/c/set.c dist/c/henhouse_rt.c dist/c/libhenhouse.a -pthread -o dist/set
dist/set ration 1234.56 night_offset -1.25 target 21.25 feeder 1 lights 0
```
```text
request 11 10 00 0a 00 02 04 00 d5 ff f3 37 5d
  target: 21.3
  night_offset: -1.3
request 11 10 00 0c 00 02 04 e2 40 00 01 51 56
  ration: 1234.56
request 11 16 00 11 ff f6 00 08 da e9
  lights: 0
  feeder: 1
```

**A float can poll as just outside its range, and takes that value back.** With a range up to 25.1, setting 25.1 polls as 25.100000381469727. You can write that, since it's stored as the same bits as the end, but 25.100002 is out of range. Integers and flags get no such exception. The one gap that we know of is a float whose offset cancels all but a ten-millionth of the number. Its polled value can be stored as the next float, which at an end is out of range.

**A flag isn't switched if it could then poll as `absent`.** Its codes are values of the whole register, whose other bits could be anything. So with the code 0xFFFF, turning it on fails as `missing_code`, unless the same call turns off another flag of that register. With 0x8000, it's turning off bits 0 to 14 that fails. NOTES.md has a way around that.

**Some overlaps fail every plan.** Two settings can't share a register, unless they're flags with different bits. A writable number can share a holding register with a number or a text that isn't writable only if the two have exactly the same registers. Otherwise the failure is `partial_overlap`, which names both. A reading that does share a setting's registers changes with it, and can become `absent`. These checks can't catch a slip that:
- puts a setting and a reading on exactly the same registers, such as two 16-bit numbers at one address.
- puts a flag that isn't writable inside a setting, or a writable flag inside a number or a text that isn't writable.
- puts a setting on a register that the map doesn't list. Forbid those that must never be written, if you don't poll them.

## What your daemon must do
**Compile each map with `-Werror=float-conversion`,** or C drops its fractions without a word before the library sees them. `-Wall -Wextra` doesn't include it, and `-w` turns it off. It can't see a fraction that your own code drops first, as `(int64_t)2.5`, `5 / 2` and `atoi("2.5")` do, so check a map's numbers if you read them from a file. Nor can it see a wrong whole number, such as the code -999 where tenths need -9990. Name your fields too, since `-Wextra` warns of a map that gives the others by position and leaves out those for settings.

**Discard late bytes before you send a request.** A reply to a poll doesn't say which addresses it's from, so it fits any request of the same unit, bank and size. A late refusal fits any request of the same unit and function, and a confirmation of function 16 fits any write of the same registers, whatever their values.

**Drop your adapter's echo, if it has one.** It's as long as the frame that you sent. The echo of function 6 or 22 is the same bytes as its confirmation, so it would confirm the write with no device on the line. For a few writes of function 16, so are its first eight bytes. A poll's exact echo is rejected, but some give a false value once they're cut to the reply's size, or have a stray byte after them.

**Read until the line is quiet, and pass on the whole reply.** A good one has as many bytes as the request's `reply_size` says, which for a write is 8, or 10 for flags. A refusal has `henhouse_refusal_size`.

**Poll a setting after a bad reply to its write, or none,** since the write may or may not have been made. Exceptions 4, 5 and 11 don't say that the setting is unchanged, so to a write they're the bad replies `device_failure`, `acknowledged` and `gateway_timeout`. Requests succeed or fail one by one, so if the device confirms one and refuses the next, the first stays written.

**Pass only UTF-8 names, and only an enum's own constants.** That's checked on every call. A call that breaks it, or runs out of memory, aborts the process unless it's inside `henhouse_TRY`, as in poll.c.

**Free each result** with its `henhouse_drop_` function.

## What's proved
**Every plan,** to poll or to write, keeps these rules:
- No request exceeds the device's limit or touches a forbidden address. Its bytes have the unit, function, address and count or contents that were planned, and their checksum.
- Planning fails exactly if the map has a mistake, a name is unknown, a wanted reading is too wide or at a forbidden address, or a change has one of the faults in NOTES.md. What a failure blames really has that problem.

**A plan to poll** also keeps these:
- Every wanted reading comes back exactly once, from one request that has all of its registers, and no other reading comes back.
- Holding registers come before input registers, and lower addresses before higher ones. Readings at one address are in the map's order. `names` and the samples are in that order too.
- No other set of allowed requests fetches those readings in fewer, and no request has spare registers at its ends.

**A plan to write** also keeps these:
- A bit changes only if it's a flag that you named, or part of a number that you named, and no other register is written. Each setting is written whole, in one request, and no register is written twice.
- Setting a number changes another number or text in the map only if the two have exactly the same registers.
- No number outside a setting's range is accepted, apart from a float's exception above, and a NaN or an infinity never is. A write never stores anything that no number in the range would store, and an integer's value is still in the range once it's rounded.
- An integer's or a float's registers hold your number, unscaled and rounded as NOTES.md says, with the right sign and word order. If a poll's reply has those registers, the setting comes back as exactly the value that you were told, and never as `absent`.
- A flag takes only 1 or 0. The AND mask has a 0 at just the named bits, and the OR mask a 1 at just those to turn on. Once they're applied, each named flag polls as you asked, and never as `absent`, whatever its register held before.
- Requests and their settings are in order of address. A request of numbers ends only at a gap or a flag, or where the next number wouldn't fit. The named flags of a register have one request to themselves, from the lowest bit up.

**Every reply** is judged by these rules:
- It's taken for data or a confirmation exactly if its size, checksum, unit and function fit the request, and it has a poll's byte count, or repeats a write's address and its value (function 6), count (16) or masks (22). It then has exactly `reply_size` bytes, which is never over 256.
- An undamaged refusal that fits the request gives its code, has `refusal_size` bytes, and is never taken for data or a confirmation. Exception 4, 5 or 11 to a write is never taken for a refusal or a confirmation.
- Any other reply fails for the first thing that's wrong with it: under five bytes, its checksum, its unit, its function or its size, and then for a write, `wrong_confirmation` or one of those three exceptions.
- The checksum is the 16-bit CRC with the polynomial 0xA001 and the start 0xFFFF. If any one byte of a good reply is changed, the reply fails as `bad_checksum`.
- A polled reading is `absent` exactly when the table of formats says so. Otherwise it has the value in that table, with the right kind, sign, word order and scale, the right bit, or the right text. A measurement is never a NaN or an infinity.

No map, number or reply can make the library overflow, index out of range or panic, apart from the aborts above. `plan`, `plan_writes`, `decode` and `check_reply` always finish.

## Where the proofs stop
- They take the map as given. A wrong address or an unlisted missing-value code gives a wrong value.
- They take it that a device keeps what it confirms, and applies masks as the standard says. They don't show that a refused write wasn't made. Only a poll tells you.
- Damage to two or more bytes can leave a 16-bit checksum sound, as about 1 in 65,536 random garblings do. Such a reply is accepted if the rest of it fits.
- A scale is worked out in doubles, and the proof is of that formula, so it doesn't bound the rounding. An integer reading can lose digits before the division if a number in the formula passes 2^53. The same goes for undoing a scale, so nothing proves how near a setting's value is to your number.
- They end at the Stet functions, and assume the claims of Stet's standard library. They say nothing of time or memory.

## What's only tested
- The frames and the CRC are those of the Modbus standard. They're compared with published frames and a plain version.
- Every message has the right words, including the name of each exception code.
- A count of tenths is the same double as the decimal that a person would write.
- A value polled from a 16-bit integer is written back as the same register. Once you've set any setting, it takes back the value that it polls as, apart from the float's gap above.
- The commands on this page print what it shows, and refuse a map with a fraction. That's tried with gcc.
- The C interface and the callers work. test/checks.c decodes noise on several threads, tries every length of the longest reply, and plans and polls every bit of every register in both banks. Those two million readings take about 10 seconds and 1 GB. It also writes every holding register and polls them back, and switches every bit of them.

No real controller has been tried.

To check a change, run `stet prove --thorough` and then `stet test --thorough --scripts`.
