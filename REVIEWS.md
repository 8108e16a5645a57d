# Reviews
The owner has since settled every question below. NOTES.md and README.md say what holds today.

## 2027-01-09, at a0f7ede
**No bug found.**

### What I tried
All of it went through the C interface of a release build.
- 710,000 random maps, each with a plan to poll and a plan to write, against a separate model in Python. It compared frames, failures, values, the fewest requests and what polls back after a write. The maps had shared registers, both ends of the banks, extreme scales, halves, NaNs, odd names and broken UTF-8 in texts. Replies were also cut, padded, doubled and put after an echo.
- The ticket's six cases, the README's commands and its example of a write, and odd arguments to both callers.
- A million flags at one address, in reverse, interleaved, with long names and with a million forbidden ranges. No plan took over 2.4 seconds.
- A caller in each floating-point rounding mode, which changed no value, and valgrind, which reported nothing.
- A slip in each of six helpers that the claims share with the code. The proofs failed for each.

### For the owner to decide
None of these breaks a written rule, but each could hurt. All are for unit 17, and the worst is first.
1. **A "refused" write may have been made.** For target 21.5, `11 86 05 83 a6`, `11 86 0b 02 62` and `11 86 04 42 66` each come back as `refused`, with their code. But in Modbus, 5 means that the device accepted the request and is working on it, 11 that a gateway got no answer, and 4 that the device failed while acting. A daemon that takes `refused` for "unchanged" would be wrong. Should these count as unknown, as a bad reply does?
2. **A flag with a missing-value code can't be switched one way by itself.** This is the open question in NOTES.md, but it isn't only turning on. With the code 0x8000, lights (bit 0) can be turned on, and then lights 0 fails. With both 0 and 0xFFFF, it fails either way. The message is "the number would be stored as a missing-value code", which doesn't point to the register's other bits.
3. **An echo and one stray zero byte can be taken for data.** A uint32 in hundredths at holding register 1024 is read by `11 03 04 00 00 02 c7 ab`. Those bytes and `00` decode as 7.11, with no device on the line. That works for every read of two registers that starts from 1024 to 1279. The gaps that were already named are real too: seven bytes of the echo for register 672 give 40960, and a late reply of 1234.56 kg gives 3,795,845,121 eggs. You've left these to the daemon, so check that it drops echoes.
4. **A missing-value code guards only the reading that lists it, bit for bit.** If a status word is absent at 0xFFFF, a flag in it with no codes polls as on. A float whose code is 0.0 gives the measurement 0 for -0.0, and can be set to -0.0. A uint32 whose code is written 0xFFFF gives 4,294,967,295 for all ones. You've settled on exact codes, so the map has to be complete.
5. **Switching a flag can make its neighbor absent.** If door_open has the code 0xFFFF and its register holds 0xFFFE, lights 1 is accepted, and door_open then polls as absent.
6. **A float that's set to an end of its range may not be written back.** With the range 5 to 25.1, 25.1 is held as 25.100000381469727, which then fails as `out_of_range`. So saving the polled settings and restoring them in one call gives no requests at all.

## 2027-01-09, a second review, at 4036917
**No bug found.**

### What I tried
The first review checked values and frames, so this one looked mostly at life inside a C daemon.
- 30,000 random maps, each through every export, with the inputs read-only, against unmapped pages, with garbage in their unused fields, and freed as soon as the call returned. Results were used after their plan was freed, and a plan's own names were passed back in. No answer changed, and no memory leaked.
- Running out of memory at each allocation in turn, inside `henhouse_TRY`: 3,000 maps with a heap, and 1,000 without. Each call stopped as out of memory or gave the right answer, and later calls were right.
- Eight threads planning at once on 32 KB stacks, and a caller that traps float exceptions or flushes tiny numbers to zero. The address, undefined-behavior and thread sanitizers reported nothing, though they see only the C side. Nor did valgrind, with unused fields left uninitialized.
- The release, debug, `--min` and shared builds, and callers built with `-O0`, `-Ofast -flto` and `-static`. All gave the same answers. The header compiles cleanly as C99 and as C++.
- 2.4 million 32-bit integers and 1.2 million floats, in 12 scales, polled and written back. Each gave the same registers, the integers even with a range of just that value.
- 250 to 2,000 readings with 32,768 missing-value codes each. The time grew about in proportion, to 1.6 seconds.
- Padded, cut and non-printing texts, and NOTES.md's way to switch a flag that has codes, which works.

### For the owner to decide
These are besides the six above, which are still open. None breaks a written rule. All are for unit 17, and the worst is first.
1. **A map's fractions are dropped without a word.** Scales and codes are whole numbers, so C cuts a fraction before the library sees it, and `-Wall -Wextra` doesn't warn. With `.multiplier = 2.5`, a register of 10 polls as 20, and setting 50 writes 25, which the device takes for 62.5. With a code of -999.9 on a temperature in tenths, where -9999 was needed, an absent sensor polls as the measurement -999.9. `-Wfloat-conversion` catches both, and poll.c and set.c pass it, so should the README's commands have it? It doesn't catch a float's code that's written as its bits: with `LIST(float, 0xC61C3C00)`, those very registers poll as -9999.
2. **A setting may overwrite a reading that isn't writable.** Put a 32-bit ration in hundredths at 12, and by a slip flock_age at 13. The map is accepted, and ration 1234.56 changes flock_age from 30 to 57920. NOTES.md allows it, for two views of one register. Should it be a mistake where a setting covers a reading that starts at another address?
3. **A late confirmation can hide a write that was lost.** `11 10 00 0c 00 02 83 5b`, the reply to ration 1234.56, also confirms ration 0. The README leaves late bytes to the daemon, so check that it polls after a write that follows a timeout.
4. **Four flipped bits can give a wild value.** `11 03 04 00 01 e2 40 f3 62` is 1234.56 kg, and `11 03 04 0c 01 e7 40 f3 62` is accepted as 2,014,513.28. Of the 2,340,900 ways to damage two of that reply's bytes, 144 pass. That's the limit of Modbus's checksum, and a reading has no range of plausible values, so the daemon needs its own.
5. **A reading that isn't wanted can still be read.** Wanting registers 0 and 4 also reads an egg counter at 2, and drops its value. If reading clears it, those eggs are lost. The one guard is to forbid it, and then polling it takes a second map. Do any of your controllers clear on reading?
6. **Two flags of one register can come from different requests,** and so from different moments. With a limit of 3, a number at 0, and a flag, a uint32 and another flag at 2, in that order, the first flag comes from 0-2 and the second from 2-3. Listing the flags together avoids it.
7. **Some texts come back empty, garbled or unsafe to log.** "Coop" stored one letter to a register (0x0043, 0x006F and so on) is "". Padded with 0xFF and no zero, it's `garbled`. Newlines and escape bytes are passed on as they are.
8. **Some decimal halves round down.** In hundredths, 0.145 is written as 0.14, since the rule in NOTES.md works in doubles. Of the 65,535 halves in a uint16, 4,588 round down in hundredths, and none in tenths.
