# Henhouse Register Messages
A library for C that turns named readings into Modbus RTU requests, and decodes the replies. SPEC.md describes it, and NOTES.md has its rules.
