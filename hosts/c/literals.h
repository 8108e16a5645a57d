// Shorthand for writing a register map in C. Each leaves `capacity` 0, which tells the library that
// the memory is the caller's. Compile a map with -Werror=float-conversion, or C drops any fraction
// in its scales and codes. README.md says how to write those.
#ifndef LITERALS_H
#define LITERALS_H

#define COUNT(array) (sizeof(array) / sizeof *(array))
#define TEXT(literal) {.data = "" literal, .size = sizeof(literal) - 1}
#define LIST(type, ...) {.data = (type[]){__VA_ARGS__}, .size = COUNT(((type[]){__VA_ARGS__}))}

#define INTEGER(...) {.kind = henhouse_Format_integer, .integer = {__VA_ARGS__}}
#define FLOAT(...) {.kind = henhouse_Format_float, .float_ = {__VA_ARGS__}}
#define FLAG(...) {.kind = henhouse_Format_flag, .flag = {__VA_ARGS__}}
#define CHARACTERS(...) {.kind = henhouse_Format_text, .text = {__VA_ARGS__}}
#define DIVIDED_BY(n) {.multiplier = 1, .offset = 0, .divisor = (n)}
#define BETWEEN(low, high) {.is_some = true, .value = {.lowest = (low), .highest = (high)}}

// The arguments for a "%.*s". The library's text has no zero byte after it.
#define SHOW(text) (int)(text).size, (text).data

#endif
