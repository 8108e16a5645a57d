// A pretend controller, which stands in for the serial port and what's on the other end of it. It
// shares no code with the library.
#ifndef CONTROLLER_H
#define CONTROLLER_H

#include <stdbool.h>
#include <stddef.h>
#include <stdint.h>
#include <string.h>

enum { HOLDING, INPUT, MAX_FRAME = 256 };

typedef struct {
  int unit, max_registers, max_write_registers;
  uint16_t registers[2][65536];
  bool is_forbidden[2][65536];
} Controller;

static uint16_t frame_checksum(const uint8_t *bytes, size_t size) {
  uint16_t sum = 0xffff;
  for (size_t i = 0; i < size; i++) {
    sum ^= bytes[i];
    for (int bit = 0; bit < 8; bit++) sum = sum & 1 ? (sum >> 1) ^ 0xa001 : sum >> 1;
  }
  return sum;
}

// Appends the checksum, and returns the frame's new size.
static size_t seal(uint8_t *frame, size_t size) {
  uint16_t sum = frame_checksum(frame, size);
  frame[size] = sum & 0xff;
  frame[size + 1] = sum >> 8;
  return size + 2;
}

static size_t refuse(uint8_t *reply, uint8_t code) {
  reply[1] |= 0x80;
  reply[2] = code;
  return seal(reply, 3);
}

// Returns the size of the reply, which is 0 if the controller stays silent.
static inline size_t exchange(const Controller *controller, const uint8_t request[8],
                              uint8_t *reply) {
  if (request[0] != controller->unit || frame_checksum(request, 8) != 0) return 0;

  int function = request[1];
  int start = request[2] << 8 | request[3], count = request[4] << 8 | request[5];
  reply[0] = request[0];
  reply[1] = request[1];
  if (function != 3 && function != 4) return refuse(reply, 1);
  if (count < 1 || count > controller->max_registers) return refuse(reply, 3);

  int bank = function == 3 ? HOLDING : INPUT;
  size_t size = 3;
  for (int address = start; address < start + count; address++) {
    if (address > 65535 || controller->is_forbidden[bank][address]) return refuse(reply, 2);
    reply[size++] = controller->registers[bank][address] >> 8;
    reply[size++] = controller->registers[bank][address] & 0xff;
  }

  reply[2] = 2 * count;
  return seal(reply, size);
}

// The same for a write or a mask write, which changes all of its registers or none.
static inline size_t exchange_write(Controller *controller, const uint8_t *request, size_t size,
                                    uint8_t *reply) {
  if (size < 8 || request[0] != controller->unit || frame_checksum(request, size) != 0) return 0;

  int function = request[1], start = request[2] << 8 | request[3];
  int count = function != 16 ? 1 : request[4] << 8 | request[5];
  memcpy(reply, request, 6);
  if (function != 6 && function != 16 && function != 22) return refuse(reply, 1);
  if (count < 1 || count > controller->max_write_registers) return refuse(reply, 3);
  if (function == 16 && request[6] != 2 * count) return refuse(reply, 3);
  if (size != (function == 6 ? 8 : function == 22 ? 10 : 9u + request[6])) return refuse(reply, 3);

  for (int address = start; address < start + count; address++) {
    if (address > 65535 || controller->is_forbidden[HOLDING][address]) return refuse(reply, 2);
  }

  if (function == 22) {
    int and_mask = request[4] << 8 | request[5], or_mask = request[6] << 8 | request[7];
    uint16_t *word = &controller->registers[HOLDING][start];
    *word = (*word & and_mask) | (or_mask & ~and_mask);
    memcpy(reply, request, 8);
    return seal(reply, 8);
  }

  const uint8_t *words = request + (function == 6 ? 4 : 7);
  for (int i = 0; i < count; i++) {
    controller->registers[HOLDING][start + i] = words[2 * i] << 8 | words[2 * i + 1];
  }
  return seal(reply, 6);
}

#endif
