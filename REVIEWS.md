# Reviews

## 2027-01-09, at a0f7ede
**No bug found.**

### What I tried
All of it went through the C interface of a release build.
- 710,000 random maps, each with a plan to poll and a plan to write, against a separate model in Python. It compared frames, failures, values, the fewest requests and what polls back after a write. The maps had shared registers, both ends of the banks, extreme scales, halves, NaNs, odd names and broken UTF-8 in texts. Replies were also cut, padded, doubled and put after an echo.
- The ticket's six cases, the README's commands and its example of a write, and odd arguments to both callers.
- A million flags at one address, in reverse, interleaved, with long names and with a million forbidden ranges. No plan took over 2.4 seconds.
- A caller in each floating-point rounding mode, which changed no value, and valgrind, which reported nothing.
- A slip in each of six helpers that the claims share with the code. The proofs failed for each.

### For the owner to decide
None of these breaks a written rule, but each could hurt. All are for unit 17, and the worst is first.
1. **A "refused" write may have been made.** For target 21.5, `11 86 05 83 a6`, `11 86 0b 02 62` and `11 86 04 42 66` each come back as `refused`, with their code. But in Modbus, 5 means that the device accepted the request and is working on it, 11 that a gateway got no answer, and 4 that the device failed while acting. A daemon that takes `refused` for "unchanged" would be wrong. Should these count as unknown, as a bad reply does?
2. **A flag with a missing-value code can't be switched one way by itself.** This is the open question in NOTES.md, but it isn't only turning on. With the code 0x8000, lights (bit 0) can be turned on, and then lights 0 fails. With both 0 and 0xFFFF, it fails either way. The message is "the number would be stored as a missing-value code", which doesn't point to the register's other bits.
3. **An echo and one stray zero byte can be taken for data.** A uint32 in hundredths at holding register 1024 is read by `11 03 04 00 00 02 c7 ab`. Those bytes and `00` decode as 7.11, with no device on the line. That works for every read of two registers that starts from 1024 to 1279. The gaps that were already named are real too: seven bytes of the echo for register 672 give 40960, and a late reply of 1234.56 kg gives 3,795,845,121 eggs. You've left these to the daemon, so check that it drops echoes.
4. **A missing-value code guards only the reading that lists it, bit for bit.** If a status word is absent at 0xFFFF, a flag in it with no codes polls as on. A float whose code is 0.0 gives the measurement 0 for -0.0, and can be set to -0.0. A uint32 whose code is written 0xFFFF gives 4,294,967,295 for all ones. You've settled on exact codes, so the map has to be complete.
5. **Switching a flag can make its neighbor absent.** If door_open has the code 0xFFFF and its register holds 0xFFFE, lights 1 is accepted, and door_open then polls as absent.
6. **A float that's set to an end of its range may not be written back.** With the range 5 to 25.1, 25.1 is held as 25.100000381469727, which then fails as `out_of_range`. So saving the polled settings and restoring them in one call gives no requests at all.
