# Henhouse Register Messages
A library for C that turns named readings into the fewest Modbus RTU requests, and decodes the replies into scaled values, flags and text, or the device's refusal. It also changes settings and switches flags by name, from the same map. Your program keeps the serial port and the schedule.

## Poll a controller
This whole program, hosts/c/first_poll.c, describes a device, plans the requests for three of its readings, and prints their values.
```c
#include <stdio.h>

#include "controller.h"  // A pretend device, which stands in for your serial port.
#include "henhouse.h"
#include "literals.h"    // TEXT, LIST and the other shorthand for a map.

static const henhouse_RegisterMap map = {
    .unit = 17,
    .max_registers = 32,
    .readings = LIST(
        henhouse_Reading,
        {TEXT("inside"), henhouse_Bank_input, 0,
         .format = INTEGER(.encoding = henhouse_Encoding_int16, .scale = DIVIDED_BY(10),
                           .missing = LIST(int64_t, 0x8000))},
        {TEXT("outside"), henhouse_Bank_input, 1,
         .format = INTEGER(.encoding = henhouse_Encoding_int16, .scale = DIVIDED_BY(10),
                           .missing = LIST(int64_t, 0x8000))},
        {TEXT("fan"), henhouse_Bank_input, 7, .format = FLAG(.bit = 0)}),
};

static const Controller device = {
    .unit = 17, .max_registers = 32, .registers[INPUT] = {217, 0x8000, [7] = 1}};

static void complain(henhouse_Text message) {
  fprintf(stderr, "%.*s\n", SHOW(message));
  henhouse_drop_Text(&message);
}

static void print_samples(henhouse_SampleList samples) {
  for (size_t i = 0; i < samples.size; i++) {
    henhouse_Value value = samples.data[i].value;
    printf("%.*s: ", SHOW(samples.data[i].name));
    if (value.kind == henhouse_Value_measurement) printf("%g\n", value.measurement);
    if (value.kind == henhouse_Value_flag) puts(value.flag ? "on" : "off");
    if (value.kind == henhouse_Value_absent) puts("no sensor");
  }
}

int main(void) {
  henhouse_TextSlice wanted = LIST(henhouse_Text, TEXT("inside"), TEXT("outside"), TEXT("fan"));
  henhouse_RequestListOrPlanError plan = henhouse_plan(&map, wanted);
  if (plan.kind == henhouse_RequestListOrPlanError_failed) {
    complain(henhouse_plan_error_text(&plan.failed));
    henhouse_drop_PlanError(&plan.failed);
    return 1;
  }

  // A daemon keeps the plan, and runs this loop at each poll.
  for (size_t i = 0; i < plan.ok.size; i++) {
    uint8_t bytes[256];
    henhouse_U8Array8 frame = henhouse_Request_frame(&plan.ok.data[i]);
    size_t size = exchange(&device, frame.data, bytes);

    henhouse_ReplyOrBadReply reply =
        henhouse_Request_decode(&plan.ok.data[i], (henhouse_Bytes){bytes, size});
    if (reply.kind == henhouse_ReplyOrBadReply_failed) {
      complain(henhouse_bad_reply_text(reply.failed));
      continue;
    }

    if (reply.ok.kind == henhouse_Reply_refused) complain(henhouse_refusal_text(reply.ok.refused));
    else print_samples(reply.ok.samples);
    henhouse_drop_Reply(&reply.ok);
  }
  henhouse_drop_RequestList(&plan.ok);
}
```
Build the library and the program from the top of this project, and run it:
```sh
stet release henhouse.stet --lib c -o dist/c
cc -O2 -Werror=float-conversion -iquote dist/c hosts/c/first_poll.c dist/c/henhouse_rt.c dist/c/libhenhouse.a -pthread -o dist/first_poll
dist/first_poll
```
```text
inside: 21.7
outside: no sensor
fan: on
```
The plan doesn't need the map once it's made. hosts/c/poll.c is a fuller caller, with every format, and dist/c/henhouse.h documents each type and function. Keep `-Werror=float-conversion` on any file that has a map, or C drops its fractions without a word.

## Polling
1. Describe the device in a `henhouse_RegisterMap`: its unit, the most registers that it sends at once, its forbidden ranges and its readings. Addresses are as they're sent, from 0.
2. Call `henhouse_plan` once, with the names that you want. You get a list of requests, or a failure that `henhouse_plan_error_text` puts into words. The map isn't needed after that.
3. At each poll, send each request's `henhouse_Request_frame`, and read until the line is quiet. A good reply has `henhouse_Request_reply_size` bytes, or `henhouse_refusal_size` if it's a refusal.
4. Pass the whole reply to `henhouse_Request_decode`. You get a sample for each reading, the device's exception code, or the reason why the reply is bad.
5. Free each result with its `henhouse_drop_` function.

| Format | Registers | Its value | It's `absent` if |
|-|-|-|-|
| integer | 1 or 2, signed or unsigned, in either word order | `(raw * multiplier + offset) / divisor`, as a double | the raw number is in `missing` |
| float | 2, in either word order | the same | the raw number is in `missing`, a NaN or an infinity |
| flag | one bit of 1 | true or false | the whole register is in `missing` |
| text | up to the device's limit, in either byte order | its text, or `garbled` if it isn't UTF-8 | never |

**Discard late bytes before you send a request.** A Modbus RTU reply doesn't say which addresses it's from, so nothing can tell it from the reply to another request of the same unit, bank and size. A late refusal fits any request of the same unit and bank.

**If your adapter echoes what you send, drop those eight bytes.** Just those eight are rejected. But for some requests, the echo is a valid reply once it's cut to `reply_size` bytes, or has a stray byte after it, and would give a false value.

## Writing scales and codes
A multiplier, an offset, a divisor, and an integer's or a flag's code are whole numbers. With the commands here, a map that has a fraction in one doesn't compile. These use the shorthand in hosts/c/literals.h:

| For | Write |
|-|-|
| raw × 2.5 | `.scale = {.multiplier = 5, .offset = 0, .divisor = 2}` |
| raw + 0.5 | `.scale = {.multiplier = 2, .offset = 1, .divisor = 2}`, since the offset is divided too |
| raw / 327.67 | `.scale = {.multiplier = 100, .offset = 0, .divisor = 32767}` |
| an integer in tenths that shows -999.9 when it's absent | `.missing = LIST(int64_t, -9999)`, since a code is the raw number, before scaling |
| a float that holds -999.9 when it's absent | `.missing = LIST(float, -999.9f)`. Keep the `f`, or the compiler refuses to round it |

**A float's code is its number, and not its bits.** If a manual gives the code as 0xC61C3C00, write `-9999.0f`. `LIST(float, 0xC61C3C00)` compiles, but is the number 3,323,739,136, so the absent sensor would poll as -9999.

**The guard is the compiler's,** because the library only sees what's left of the number. So it stops at:
- a file that's compiled without `-Werror=float-conversion`, or with `-w`. `-Wall -Wextra` doesn't include it.
- a fraction that your own code drops first, as `(int64_t)2.5`, `5 / 2` and `atoi("2.5")` do. If you read a map from a file, check its numbers as you read them.
- a whole number that's wrong, such as the code -999 on a reading in tenths that shows -999.0, where -9990 is needed.

## Changing settings
A setting is an integer, a float or a flag in the holding registers that has a `writable` range, in the units that a poll returns. A map that has one also needs `max_write_registers`. This uses the shorthand in hosts/c/literals.h, and your own `send_and_receive`:
```c
henhouse_Reading target = {
    TEXT("target"), henhouse_Bank_holding, 10, .writable = BETWEEN(15, 32),
    .format = INTEGER(.encoding = henhouse_Encoding_int16, .scale = DIVIDED_BY(10))};
henhouse_RegisterMap map = {
    .unit = 17, .max_registers = 32, .max_write_registers = 3, .readings = {&target, 1, 0}};

henhouse_Change change = {TEXT("target"), 21.5};
henhouse_WriteRequestListOrWriteError plan =
    henhouse_plan_writes(&map, (henhouse_ChangeSlice){&change, 1});
if (plan.kind == henhouse_WriteRequestListOrWriteError_failed) {
  henhouse_Text message = henhouse_write_error_text(&plan.failed);
  fprintf(stderr, "%.*s\n", SHOW(message));
  henhouse_drop_Text(&message);
  henhouse_drop_WriteError(&plan.failed);
  return;
}

for (size_t i = 0; i < plan.ok.size; i++) {
  uint8_t bytes[256];
  henhouse_U8List frame = henhouse_WriteRequest_frame(&plan.ok.data[i]);  // 11 06 00 0a 00 d7 eb 06
  size_t size = send_and_receive(frame.data, frame.size, bytes);
  henhouse_drop_U8List(&frame);

  henhouse_WriteReplyOrBadReply reply =
      henhouse_WriteRequest_check_reply(&plan.ok.data[i], (henhouse_Bytes){bytes, size});
  if (reply.kind == henhouse_WriteReplyOrBadReply_failed) puts("unknown, so poll it");
  else if (reply.ok.kind == henhouse_WriteReply_refused) printf("refused: %d\n", reply.ok.refused);
  else puts("confirmed");
}
henhouse_drop_WriteRequestList(&plan.ok);
```
A confirmation has `henhouse_WriteRequest_reply_size` bytes. `henhouse_WriteRequest_settings` gives each of a request's settings with the value that it will really hold, after rounding. NOTES.md has the rules for rounding, and the reasons why a change can fail. hosts/c/set.c is a whole caller:
```sh
cc -O2 -Werror=float-conversion -iquote dist/c hosts/c/set.c dist/c/henhouse_rt.c dist/c/libhenhouse.a -pthread -o dist/set
dist/set ration 1234.56 night_offset -1.25 target 21.25
```
```text
request 11 10 00 0a 00 02 04 00 d5 ff f3 37 5d
  target: 21.3
  night_offset: -1.3
request 11 10 00 0c 00 02 04 e2 40 00 01 51 56
  ration: 1234.56
```

**A float takes a number just outside its range, if it stores that as it would an end.** With a range up to 25.1, setting 25.1 polls as 25.100000381469727, and you can write that back. The two have to be stored as the same bits, so 25.100002 is out of range. Integers and flags get no such exception.

**A writable number can't lie over part of another value.** If it shares a holding register with a number or a text that isn't writable, the two need exactly the same registers, as two views of one value have. Otherwise every plan fails as `partial_overlap`, which names both. That can't catch a slip that:
- puts both on exactly the same registers, such as two 16-bit numbers at one address.
- puts a setting on a register that the map doesn't list. Forbid those that must never be written, if you don't poll them.
- puts a flag that isn't writable inside a setting, or a writable flag inside a number or a text that isn't writable. Setting the one then changes the other.

**Requests succeed or fail one by one.** If the device confirms one and refuses the next, the first stays written. After a bad reply, or none, the write may or may not have been made, so poll the setting. Exceptions 4, 5 and 11 don't say that the setting is unchanged, so to a write they're bad replies too: `device_failure`, `acknowledged` and `gateway_timeout`.

**An adapter's echo of function 6 is the same bytes as its confirmation.** That's the write of one register, and its echo would confirm it with no device on the line. So drop the echo, which is as long as the frame. Do that for longer writes too, since for a few the first eight bytes are a valid confirmation. Discard late bytes as well: a confirmation of function 16 has no values in it, and fits any write of the same registers.

## Switching flags
A flag with a `writable` range is a setting too, and takes 1 for on and 0 for off. Any other number fails, and isn't rounded. Writable flags may share a register if their bits differ.
```c
henhouse_Reading lights = {
    TEXT("lights"), henhouse_Bank_holding, 17, .writable = BETWEEN(0, 1), .format = FLAG(.bit = 0)};
henhouse_Change change = {TEXT("lights"), 1};  // 11 16 00 11 ff fe 00 01 9b 2d
```
Plan it, send it and check its reply as above. The flags that you name in one register share one request of function 22, the mask write, which leaves the register's other bits as they were. Its confirmation has 10 bytes, where a number's has 8.
```sh
dist/set feeder 1 lights 0
```
```text
request 11 16 00 11 ff f6 00 08 da e9
  lights: 0
  feeder: 1
```

**An adapter's echo of function 22 is the same bytes as its confirmation too.** Drop those ten bytes, or the flag will seem to be switched with no device on the line.

**A flag isn't switched if it could then poll as `absent`.** Its `missing` codes are values of the whole register, whose other bits could be anything. So with the code 0xFFFF, turning it on fails as `missing_code`, unless the same call turns off another flag of that register. With 0x8000, it's turning off bits 0 to 14 that fails. NOTES.md has a way around that.

## For any call
A map that leaves out `writable` and `max_write_registers` has no settings. `-Wextra` warns of that if it gives all its other fields by position, so name them, as the callers here do.

Names have to be UTF-8, and each enum has to be one of its constants. That's checked on every call, and a call that breaks it, or runs out of memory, aborts the process unless it's inside `henhouse_TRY`, as in poll.c.

## What's proved
**Of a plan to poll:**
- No request exceeds the device's limit or touches a forbidden address. Its bytes have the unit, function, address and count that were planned, and their checksum.
- Every wanted reading comes back exactly once, from one request that has all of its registers, and no other reading comes back.
- Holding registers come before input registers, and lower addresses before higher ones. Readings at one address are in the map's order. `names` and the samples are in that order too.
- No other set of allowed requests fetches those readings in fewer, and no request has spare registers at its ends.
- Planning fails exactly if the map has a mistake, a name is unknown, or a wanted reading is too wide or at a forbidden address. The name or range that a failure blames really has that problem.

**Of a reply to a poll:**
- It's accepted exactly if its size, unit, function, byte count and checksum fit the request. A refusal gives its code, and is never taken for data.
- A reply that isn't accepted fails for the first thing that's wrong with it: under five bytes, its checksum, its unit, its function or its size.
- Accepted data has exactly `reply_size` bytes, which is never over 256, and a refusal has `refusal_size`.
- The checksum is the 16-bit CRC with the polynomial 0xA001 and the start 0xFFFF. If any one byte of a good reply is changed, the reply fails as `bad_checksum`.
- A reading is `absent` exactly if its registers in the reply hold one of its own missing-value codes, or it's a float and they hold a NaN or an infinity.
- Otherwise it has the value in the table above: the right kind, sign, word order and scale, the right bit, or the right text. A measurement is never a NaN or an infinity.

**Of a plan to write:**
- Every register that's written belongs to a setting that you named. Each of those is written whole, in one request, and no register is written twice.
- A bit changes only if it's a flag that you named, or part of a number that you named.
- Setting a number changes another number or text in the map only if the two have exactly the same registers.
- No number outside a setting's range is accepted, unless the setting is a float and stores it, bit for bit, as it would an end of the range. A NaN or an infinity never is. An integer's value is still in the range once it's rounded.
- A write never stores anything that no number in the setting's range would store.
- An integer's or a float's registers hold your number, unscaled and rounded as NOTES.md says, with the right sign and word order. If a poll's reply has those registers, the setting comes back as exactly the value that you were told, and never as `absent`.
- A flag takes only 1 or 0. The AND mask has a 0 at just the named bits, and the OR mask a 1 at just those to turn on.
- Once the masks are applied, each flag that you named polls as you asked, and never as `absent`, whatever its register held before.
- No request exceeds the write limit or touches a forbidden address. Its bytes have the unit, function, address and contents that were planned, and their checksum.
- Requests and their settings are in order of address. A request of numbers ends only at a gap or a flag, or where the next number wouldn't fit. The named flags of a register have one request to themselves, from the lowest bit up.
- Planning fails exactly if the map has a mistake, or a change has one of the faults in NOTES.md. What a failure blames really has that problem.

**Of a reply to a write:**
- It's a confirmation exactly if its size, checksum, unit, function and address fit the request, and it repeats the request's value (function 6), count (16) or masks (22). A refusal gives its code, and is never taken for a confirmation.
- Exception 4, 5 or 11 is never taken for a refusal or a confirmation.
- A reply that neither confirms nor refuses fails for the first thing that's wrong with it, in the same order as for a poll, and then as `wrong_confirmation` or as one of those three exceptions. If any one byte of a good reply is changed, it fails as `bad_checksum`.

**Of them all:** no map, number or reply can make the library overflow, index out of range or panic, apart from the aborts above. `plan`, `plan_writes`, `decode` and `check_reply` always finish.

## Where the proofs stop
- They take the map as given. A wrong address or an unlisted missing-value code gives a wrong value.
- A missing-value code counts only for the reading that lists it, so a flag with no codes is never `absent`, even if its status word is. A write can also make a reading that you didn't name `absent`, if it shares the register.
- They take it that a device keeps what it confirms, and applies masks as the standard says. They don't show that a refused write wasn't made. Only a poll tells you.
- Damage to two or more bytes can leave a 16-bit checksum sound, as about 1 in 65,536 random garblings do. Such a reply is accepted if the rest of it fits, and so are the late replies and echoes described above.
- A scale is worked out in doubles, and the proof is of that formula. It doesn't bound the rounding. An integer reading can lose digits before the division if a number in the formula passes 2^53. The same goes for undoing a scale, so nothing proves how near a setting's value is to your number. A float's value can be outside its range: 25.1 is held as 25.100000381469727.
- They end at the Stet functions, and assume the claims of Stet's standard library. Names and enums from C are checked at run time, as above.
- They say nothing of time or memory.

## What's only tested
- That the frames and the CRC are those of the Modbus standard, against published frames and a plain version.
- The words of every message, including the name of each exception code.
- That a count of tenths is the same double as the decimal that a person would write.
- That a value polled from a 16-bit integer is written back as the same register.
- That a setting takes back the value that it polls as, once you've set it. The one gap we know of is a float whose offset cancels all but a ten-millionth of the number. Its value can be stored as the next float, which at an end is out of range.
- That the commands here refuse a map with a fraction, which test/fractions.sh tries with gcc.
- The C interface and the callers. test/checks.c decodes noise on several threads, tries every length of the longest reply, and plans and polls every bit of every register in both banks. Those two million readings take about 10 seconds and 1 GB. It also writes every holding register and polls them back, and switches every bit of them.

No real controller has been tried.
