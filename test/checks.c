// Tests the built library from C: maps that fill the banks, and noise on the line.
#include <assert.h>
#include <pthread.h>
#include <stdio.h>
#include <stdlib.h>
#include <string.h>

#include "controller.h"
#include "henhouse.h"
#include "literals.h"

enum { ADDRESSES = 65536, NAME_SIZE = 8 };

static Controller controller = {.unit = 247};

// In the large maps, each reading is named for a number, which says where it lies.
typedef char Name[NAME_SIZE];

static henhouse_Text name_for(int number, Name storage) {
  return (henhouse_Text){storage, snprintf(storage, NAME_SIZE, "%x", number), 0};
}

static int number_in(henhouse_Text name) {
  Name terminated;
  snprintf(terminated, sizeof terminated, "%.*s", SHOW(name));
  return strtol(terminated, NULL, 16);
}

// Returns the `i`th of the numbers below `count`, in a scrambled order. Each comes up once, since
// `count` is a power of two and 40503 is odd. It's 65536 over the golden ratio, so it mixes well.
static int scrambled(size_t i, size_t count) { return i * 40503 % count; }

static henhouse_ReplyOrBadReply ask(const henhouse_Request *request) {
  uint8_t bytes[MAX_FRAME];
  henhouse_U8Array8 frame = henhouse_Request_frame(request);
  size_t size = exchange(&controller, frame.data, bytes);
  assert((int64_t)size == henhouse_Request_reply_size(request));
  return henhouse_Request_decode(request, (henhouse_Bytes){bytes, size});
}

// Asks for `bits` flags of every register that isn't forbidden, in a scrambled order, and checks
// each one that comes back. A flag is named for its number, which gives its bank, address and bit.
static void check_full_map(int max_registers, int bits, bool has_gaps, size_t expected_requests) {
  size_t flags = (size_t)2 * ADDRESSES * bits, count = 0, range_count = 0;
  Name *names = calloc(flags, NAME_SIZE);
  henhouse_Text *wanted = calloc(flags, sizeof *wanted);
  henhouse_Reading *readings = calloc(flags, sizeof *readings);
  henhouse_AddressRange *ranges = calloc(flags, sizeof *ranges);
  bool *was_seen = calloc(flags, sizeof *was_seen);
  assert(names && wanted && readings && ranges && was_seen);

  controller.max_registers = max_registers;
  for (size_t i = 0; i < flags; i++) {
    int number = scrambled(i, flags);
    int bank = number % 2, address = number / 2 % ADDRESSES, bit = number / 2 / ADDRESSES;
    henhouse_Bank its_bank = bank == HOLDING ? henhouse_Bank_holding : henhouse_Bank_input;
    controller.registers[bank][address] = rand();
    controller.is_forbidden[bank][address] = has_gaps && address % 2 == bank;
    if (controller.is_forbidden[bank][address]) {
      ranges[range_count++] = (henhouse_AddressRange){its_bank, address, address};
      continue;
    }

    wanted[count] = name_for(number, names[i]);
    readings[count] =
        (henhouse_Reading){wanted[count], its_bank, address, .format = FLAG(.bit = bit)};
    count++;
  }

  henhouse_RegisterMap map = {
      .unit = 247,
      .max_registers = max_registers,
      .forbidden = {ranges, range_count, 0},
      .readings = {readings, count, 0},
  };
  henhouse_RequestListOrPlanError plan = henhouse_plan(&map, (henhouse_TextSlice){wanted, count});
  assert(plan.kind == henhouse_RequestListOrPlanError_ok && plan.ok.size == expected_requests);

  // The requests mustn't point into the map.
  memset(names, 0, flags * NAME_SIZE);
  free(names), free(wanted), free(readings), free(ranges);

  for (size_t i = 0; i < plan.ok.size; i++) {
    henhouse_ReplyOrBadReply reply = ask(&plan.ok.data[i]);
    assert(reply.kind == henhouse_ReplyOrBadReply_ok && reply.ok.kind == henhouse_Reply_samples);
    for (size_t j = 0; j < reply.ok.samples.size; j++) {
      henhouse_Sample sample = reply.ok.samples.data[j];
      int number = number_in(sample.name);
      uint16_t word = controller.registers[number % 2][number / 2 % ADDRESSES];
      assert(sample.value.kind == henhouse_Value_flag && !was_seen[number]);
      assert(sample.value.flag == (word >> (number / 2 / ADDRESSES) & 1));
      was_seen[number] = true;
      count--;
    }
    henhouse_drop_Reply(&reply.ok);
  }

  assert(count == 0);
  henhouse_drop_RequestList(&plan.ok);
  free(was_seen);
}

typedef enum { BAD, GOOD, REFUSED } Verdict;

// A request to poll or to write, and how to make noise that's often close to its good reply.
typedef struct {
  const henhouse_Request *poll;        // Just one of these two is set.
  const henhouse_WriteRequest *write;
  uint8_t head[8];                     // The bytes that every good reply starts with.
  size_t head_size, reply_size;
  size_t piece_size;                   // The noise has or lacks this much of the head at a time.
  int min_good;                        // More frames than this have to turn out good.
} Noise;

static Verdict library_verdict(const Noise *noise, henhouse_Bytes bytes) {
  if (noise->write) {
    henhouse_WriteReplyOrBadReply reply = henhouse_WriteRequest_check_reply(noise->write, bytes);
    if (reply.kind == henhouse_WriteReplyOrBadReply_failed) return BAD;
    return reply.ok.kind == henhouse_WriteReply_confirmed ? GOOD : REFUSED;
  }

  henhouse_ReplyOrBadReply reply = henhouse_Request_decode(noise->poll, bytes);
  if (reply.kind == henhouse_ReplyOrBadReply_failed) return BAD;
  Verdict verdict = reply.ok.kind == henhouse_Reply_samples ? GOOD : REFUSED;
  henhouse_drop_Reply(&reply.ok);
  return verdict;
}

static Verdict expected_verdict(const Noise *noise, const uint8_t *bytes, size_t size) {
  if (size < 5 || frame_checksum(bytes, size) != 0 || bytes[0] != noise->head[0]) return BAD;
  if (size == noise->reply_size && memcmp(bytes, noise->head, noise->head_size) == 0) return GOOD;
  if (size != 5 || bytes[1] != noise->head[1] + 0x80) return BAD;
  return noise->write && (bytes[2] == 4 || bytes[2] == 5 || bytes[2] == 11) ? BAD : REFUSED;
}

// Tries random frames, most of them with a sound checksum. Every other one has a good reply's size,
// and the rest go through every size.
static void *try_noise(void *argument) {
  const Noise *noise = argument;
  uint8_t bytes[300];
  unsigned seed = 1;
  int good = 0;
  for (int round = 0; round < 100000; round++) {
    size_t size = round % 2 ? noise->reply_size : (size_t)round / 2 % sizeof bytes;
    for (size_t i = 0; i < size; i++) bytes[i] = rand_r(&seed) >> 8;
    for (size_t i = 0; i < noise->head_size; i += noise->piece_size) {
      if (rand_r(&seed) % 8) memcpy(bytes + i, noise->head + i, noise->piece_size);
    }
    if (size >= 2 && rand_r(&seed) % 8) seal(bytes, size - 2);

    Verdict verdict = library_verdict(noise, (henhouse_Bytes){bytes, size});
    assert(verdict == expected_verdict(noise, bytes, size));
    good += verdict == GOOD;
  }

  assert(good > noise->min_good);
  return NULL;
}

// Runs all of these at once, each on four threads that share its request.
static void try_noise_on_threads(Noise *noises, size_t count) {
  pthread_t threads[4 * count];
  for (size_t i = 0; i < COUNT(threads); i++) {
    if (pthread_create(&threads[i], NULL, try_noise, &noises[i % count]) != 0) abort();
  }
  for (size_t i = 0; i < COUNT(threads); i++) pthread_join(threads[i], NULL);
}

static void check_poll_noise(void) {
  henhouse_RegisterMap map = {
      .unit = 247,
      .max_registers = 4,
      .readings = LIST(henhouse_Reading,
                       {TEXT("text"), henhouse_Bank_holding, 0,
                        .format = CHARACTERS(.registers = 4)},
                       {TEXT("float"), henhouse_Bank_holding, 1,
                        .format = FLOAT(.scale = DIVIDED_BY(3))}),
  };
  henhouse_RequestListOrPlanError plan =
      henhouse_plan(&map, (henhouse_TextSlice)LIST(henhouse_Text, TEXT("text"), TEXT("float")));
  assert(plan.kind == henhouse_RequestListOrPlanError_ok && plan.ok.size == 1);

  // A good reply has its unit, function and byte count, four registers, and the checksum.
  Noise noise = {.poll = &plan.ok.data[0], .head = {247, 3, 8}, .head_size = 3,
                 .reply_size = 3 + 2 * 4 + 2, .piece_size = 3, .min_good = 30000};
  try_noise_on_threads(&noise, 1);
  henhouse_drop_RequestList(&plan.ok);
}

static void check_write_noise(void) {
  henhouse_Reading readings[] = {
      {TEXT("alarm"), henhouse_Bank_holding, 258, .writable = BETWEEN(0, 9),
       .format = FLOAT(.scale = DIVIDED_BY(1))},
      {TEXT("fan"), henhouse_Bank_holding, 260, .writable = BETWEEN(0, 1),
       .format = FLAG(.bit = 9)},
  };
  henhouse_RegisterMap map = {
      .unit = 247,
      .max_registers = 2,
      .max_write_registers = henhouse_max_write_registers,
      .readings = {readings, COUNT(readings), 0},
  };
  henhouse_ChangeSlice changes = LIST(henhouse_Change, {TEXT("alarm"), 5}, {TEXT("fan"), 1});
  henhouse_WriteRequestListOrWriteError plan = henhouse_plan_writes(&map, changes);
  assert(plan.kind == henhouse_WriteRequestListOrWriteError_ok && plan.ok.size == 2);

  // A confirmation is all head, apart from its checksum. Much of the noise is within a byte of it.
  Noise noises[] = {
      {.write = &plan.ok.data[0], .head = {247, 16, 1, 2, 0, 2}, .head_size = 6,
       .reply_size = 8, .piece_size = 1, .min_good = 10000},
      {.write = &plan.ok.data[1], .head = {247, 22, 1, 4, 0xfd, 0xff, 2, 0}, .head_size = 8,
       .reply_size = 10, .piece_size = 1, .min_good = 10000},
  };
  try_noise_on_threads(noises, COUNT(noises));
  henhouse_drop_WriteRequestList(&plan.ok);
}

// A daemon reads a refusal's worth of bytes first, so it mustn't get a value from just those.
static void check_reply_sizes(void) {
  henhouse_RegisterMap map = {
      .unit = 247,
      .max_registers = henhouse_max_registers,
      .readings = LIST(henhouse_Reading, {TEXT("log"), henhouse_Bank_holding, 0,
                                          .format = CHARACTERS(.registers = 125)}),
  };
  henhouse_RequestListOrPlanError plan =
      henhouse_plan(&map, (henhouse_TextSlice)LIST(henhouse_Text, TEXT("log")));
  assert(plan.kind == henhouse_RequestListOrPlanError_ok && plan.ok.size == 1);
  const henhouse_Request *request = &plan.ok.data[0];
  henhouse_U8Array8 frame = henhouse_Request_frame(request);

  uint8_t bytes[MAX_FRAME] = {0};
  controller.max_registers = 125;
  size_t size = exchange(&controller, frame.data, bytes);
  assert(size == 255 && henhouse_Request_reply_size(request) == 255);
  for (size_t tried = 0; tried <= MAX_FRAME; tried++) {
    henhouse_Bytes received = {tried ? bytes : NULL, tried};
    henhouse_ReplyOrBadReply reply = henhouse_Request_decode(request, received);
    assert((reply.kind == henhouse_ReplyOrBadReply_ok) == (tried == size));
    if (tried == size) henhouse_drop_Reply(&reply.ok);
  }

  controller.max_registers = 124;
  size = exchange(&controller, frame.data, bytes);
  assert(size == henhouse_refusal_size);
  henhouse_ReplyOrBadReply reply = henhouse_Request_decode(request, (henhouse_Bytes){bytes, size});
  assert(reply.kind == henhouse_ReplyOrBadReply_ok && reply.ok.kind == henhouse_Reply_refused);
  assert(reply.ok.refused == 3);
  henhouse_drop_Reply(&reply.ok);
  henhouse_drop_RequestList(&plan.ok);
}

// C leaves a field that isn't mentioned zero, whatever its default is in Stet.
static void check_forgotten_scale(void) {
  henhouse_RegisterMap map = {
      .unit = 1,
      .max_registers = 125,
      .readings = LIST(henhouse_Reading, {TEXT("eggs"), henhouse_Bank_input, 0,
                                          .format = INTEGER(.encoding = henhouse_Encoding_uint16)}),
  };
  henhouse_RequestListOrPlanError plan = henhouse_plan(&map, (henhouse_TextSlice){NULL, 0});
  assert(plan.kind == henhouse_RequestListOrPlanError_failed);

  const char *expected = "bad register map: eggs has a multiplier or a divisor of 0";
  henhouse_Text message = henhouse_plan_error_text(&plan.failed);
  assert(message.size == strlen(expected) && memcmp(message.data, expected, message.size) == 0);
  henhouse_drop_Text(&message);
  henhouse_drop_PlanError(&plan.failed);
}

// A map that was written before there were settings doesn't mention their fields, which is only a
// warning, and only where it gives its own by position.
#pragma GCC diagnostic push
#pragma GCC diagnostic ignored "-Wmissing-field-initializers"
static void check_map_without_settings(void) {
  henhouse_Reading fan = {TEXT("fan"), henhouse_Bank_holding, 7, FLAG(.bit = 0)};
  henhouse_RegisterMap map = {247, 125, {NULL, 0, 0}, {&fan, 1, 0}};
  henhouse_RequestListOrPlanError plan = henhouse_plan(&map, (henhouse_TextSlice){&fan.name, 1});
  assert(plan.kind == henhouse_RequestListOrPlanError_ok && plan.ok.size == 1);
  henhouse_drop_RequestList(&plan.ok);
}
#pragma GCC diagnostic pop

static bool stops_plan(henhouse_Reading reading, henhouse_Bank forbidden_bank) {
  henhouse_RegisterMap map = {
      .unit = 1,
      .max_registers = 125,
      .forbidden = LIST(henhouse_AddressRange, {forbidden_bank, 9, 9}),
      .readings = {&reading, 1, 0},
  };
  henhouse_RequestListOrPlanError plan;
  henhouse_TextSlice nothing = {NULL, 0};
  if (henhouse_TRY(NULL, plan = henhouse_plan(&map, nothing)) != henhouse_RETURNED) return true;

  assert(plan.kind == henhouse_RequestListOrPlanError_ok);
  henhouse_drop_RequestList(&plan.ok);
  return false;
}

// The proofs assume that each enum is one of its constants, and that each name is UTF-8.
static void check_values_outside_their_types(void) {
  henhouse_Reading good = {TEXT("eggs"), henhouse_Bank_input, 0, .format = FLAG(.bit = 0)};
  assert(!stops_plan(good, henhouse_Bank_input));
  assert(stops_plan(good, 2));

  henhouse_Reading bad[] = {
      {TEXT("\xb0"), henhouse_Bank_input, 0, .format = FLAG(.bit = 0)},
      {TEXT("bank"), 2, 0, .format = FLAG(.bit = 0)},
      {TEXT("kind"), henhouse_Bank_input, 0, .format = {.kind = 4}},
      {TEXT("encoding"), henhouse_Bank_input, 0,
       .format = INTEGER(.encoding = 4, .scale = DIVIDED_BY(1))},
      {TEXT("integer"), henhouse_Bank_input, 0,
       .format = INTEGER(.word_order = 2, .scale = DIVIDED_BY(1))},
      {TEXT("float"), henhouse_Bank_input, 0,
       .format = FLOAT(.word_order = 2, .scale = DIVIDED_BY(1))},
      {TEXT("text"), henhouse_Bank_input, 0,
       .format = CHARACTERS(.registers = 1, .byte_order = 2)},
  };
  for (size_t i = 0; i < COUNT(bad); i++) assert(stops_plan(bad[i], henhouse_Bank_input));
}

// A setting is named for its address, which also gives the number that it's set to.
static double number_for(int address) { return (address * 7 % 60000 - 30000) / 10.0; }

// Sends a write, and checks that it's confirmed.
static void confirm(const henhouse_WriteRequest *request) {
  uint8_t bytes[MAX_FRAME];
  henhouse_U8List frame = henhouse_WriteRequest_frame(request);
  size_t size = exchange_write(&controller, frame.data, frame.size, bytes);
  henhouse_drop_U8List(&frame);
  assert((int64_t)size == henhouse_WriteRequest_reply_size(request));
  henhouse_WriteReplyOrBadReply reply =
      henhouse_WriteRequest_check_reply(request, (henhouse_Bytes){bytes, size});
  assert(reply.kind == henhouse_WriteReplyOrBadReply_ok);
  assert(reply.ok.kind == henhouse_WriteReply_confirmed);
}

// Checks a write's reply, and that its settings come from `address` up. Returns the next address.
static int send_write(const henhouse_WriteRequest *request, int address, int step) {
  confirm(request);

  henhouse_NewValueList settings = henhouse_WriteRequest_settings(request);
  for (size_t i = 0; i < settings.size; i++, address += step) {
    assert(number_in(settings.data[i].name) == address);
    assert(settings.data[i].value == number_for(address));
  }
  henhouse_drop_NewValueList(&settings);
  return address;
}

// Changes a setting of `width` registers at every `step`th holding address, in a scrambled order,
// and polls them all back. The addresses between them are forbidden.
static void check_full_write(int limit, int width, int step, size_t expected_requests) {
  static Name names[ADDRESSES];
  static henhouse_Text wanted[ADDRESSES];
  static henhouse_Change changes[ADDRESSES];
  static henhouse_Reading readings[ADDRESSES];
  static henhouse_AddressRange ranges[ADDRESSES];
  size_t count = 0, range_count = 0;
  henhouse_Encoding encoding = width == 1 ? henhouse_Encoding_int16 : henhouse_Encoding_int32;

  controller.max_registers = 125;
  controller.max_write_registers = limit;
  for (size_t i = 0; i < ADDRESSES; i++) {
    int address = scrambled(i, ADDRESSES);
    controller.registers[HOLDING][address] = rand();
    controller.is_forbidden[HOLDING][address] = address % step >= width;
    if (controller.is_forbidden[HOLDING][address]) {
      ranges[range_count++] = (henhouse_AddressRange){henhouse_Bank_holding, address, address};
    }
    if (address % step != 0) continue;

    wanted[count] = name_for(address, names[i]);
    changes[count] = (henhouse_Change){wanted[count], number_for(address)};
    readings[count] = (henhouse_Reading){
        wanted[count], henhouse_Bank_holding, address, .writable = BETWEEN(-3000, 3000),
        .format = INTEGER(.encoding = encoding, .scale = DIVIDED_BY(10))};
    count++;
  }

  henhouse_RegisterMap map = {
      .unit = 247,
      .max_registers = 125,
      .max_write_registers = limit,
      .forbidden = {ranges, range_count, 0},
      .readings = {readings, count, 0},
  };
  henhouse_WriteRequestListOrWriteError writes =
      henhouse_plan_writes(&map, (henhouse_ChangeSlice){changes, count});
  assert(writes.kind == henhouse_WriteRequestListOrWriteError_ok);
  assert(writes.ok.size == expected_requests);
  henhouse_RequestListOrPlanError polls = henhouse_plan(&map, (henhouse_TextSlice){wanted, count});
  assert(polls.kind == henhouse_RequestListOrPlanError_ok);

  // The requests mustn't point into the map.
  memset(names, 0, sizeof names);

  int address = 0;
  for (size_t i = 0; i < writes.ok.size; i++) {
    address = send_write(&writes.ok.data[i], address, step);
  }
  assert(address == ADDRESSES);
  henhouse_drop_WriteRequestList(&writes.ok);

  address = 0;
  for (size_t i = 0; i < polls.ok.size; i++) {
    henhouse_ReplyOrBadReply reply = ask(&polls.ok.data[i]);
    assert(reply.kind == henhouse_ReplyOrBadReply_ok && reply.ok.kind == henhouse_Reply_samples);
    for (size_t j = 0; j < reply.ok.samples.size; j++, address += step) {
      henhouse_Value value = reply.ok.samples.data[j].value;
      assert(value.kind == henhouse_Value_measurement && value.measurement == number_for(address));
    }
    henhouse_drop_Reply(&reply.ok);
  }

  assert(address == ADDRESSES);
  henhouse_drop_RequestList(&polls.ok);
}

// Makes every bit of every holding register a writable flag, and switches those in `named` in a
// scrambled order. A flag is named for its number, which gives its address and bit.
static void check_full_switch(uint16_t named) {
  enum { FLAGS = 16 * ADDRESSES };
  static uint16_t asked[ADDRESSES], before[ADDRESSES];
  Name *names = calloc(FLAGS, NAME_SIZE);
  henhouse_Change *changes = calloc(FLAGS, sizeof *changes);
  henhouse_Reading *readings = calloc(FLAGS, sizeof *readings);
  assert(names && changes && readings);

  controller.max_write_registers = 1;
  for (int address = 0; address < ADDRESSES; address++) {
    asked[address] = rand();
    before[address] = controller.registers[HOLDING][address] = rand();
    controller.is_forbidden[HOLDING][address] = false;
  }

  size_t count = 0;
  for (size_t i = 0; i < FLAGS; i++) {
    int number = scrambled(i, FLAGS), address = number / 16, bit = number % 16;
    henhouse_Text name = name_for(number, names[i]);
    readings[i] = (henhouse_Reading){name, henhouse_Bank_holding, address,
                                     .writable = BETWEEN(0, 1), .format = FLAG(.bit = bit)};
    if (named >> bit & 1) changes[count++] = (henhouse_Change){name, asked[address] >> bit & 1};
  }

  henhouse_RegisterMap map = {
      .unit = 247,
      .max_registers = 125,
      .max_write_registers = 1,
      .readings = {readings, FLAGS, 0},
  };
  henhouse_WriteRequestListOrWriteError plan =
      henhouse_plan_writes(&map, (henhouse_ChangeSlice){changes, count});
  assert(plan.kind == henhouse_WriteRequestListOrWriteError_ok && plan.ok.size == ADDRESSES);
  free(names), free(changes), free(readings);

  for (int address = 0; address < ADDRESSES; address++) {
    confirm(&plan.ok.data[address]);
    uint16_t after = controller.registers[HOLDING][address];
    assert(after == ((asked[address] & named) | (before[address] & ~named)));

    henhouse_NewValueList settings = henhouse_WriteRequest_settings(&plan.ok.data[address]);
    size_t listed = 0;
    for (int bit = 0; bit < 16; bit++) {
      if (!(named >> bit & 1)) continue;
      assert(listed < settings.size);
      henhouse_NewValue setting = settings.data[listed++];
      assert(number_in(setting.name) == 16 * address + bit && setting.value == (after >> bit & 1));
    }
    assert(listed == settings.size);
    henhouse_drop_NewValueList(&settings);
  }

  henhouse_drop_WriteRequestList(&plan.ok);
}

// Fills the lower half of the bank with settings, and lays texts over the whole of the upper half.
// The check for overlaps would take minutes if it tried each pair, or each register of each text.
static void check_widest_overlaps(void) {
  enum { HALF = ADDRESSES / 2, READINGS = 16 * ADDRESSES };
  Name *names = calloc(READINGS, NAME_SIZE);
  henhouse_Reading *readings = calloc(READINGS, sizeof *readings);
  assert(names && readings);

  for (int i = 0; i < READINGS; i++) {
    henhouse_Text name = name_for(i, names[i]);
    henhouse_Reading setting = {name, henhouse_Bank_holding, i, .writable = BETWEEN(0, 9),
                                .format = INTEGER(.scale = DIVIDED_BY(1))};
    henhouse_Reading text = {name, henhouse_Bank_holding, HALF,
                             .format = CHARACTERS(.registers = HALF)};
    readings[i] = i < HALF ? setting : text;
  }

  henhouse_RegisterMap map = {
      .unit = 247,
      .max_registers = 125,
      .max_write_registers = 1,
      .readings = {readings, READINGS, 0},
  };
  henhouse_RequestListOrPlanError plan = henhouse_plan(&map, (henhouse_TextSlice){NULL, 0});
  assert(plan.kind == henhouse_RequestListOrPlanError_ok);
  henhouse_drop_RequestList(&plan.ok);

  readings[READINGS - 1].address--;
  plan = henhouse_plan(&map, (henhouse_TextSlice){NULL, 0});
  assert(plan.kind == henhouse_RequestListOrPlanError_failed);
  assert(plan.failed.bad_map.kind == henhouse_BadMap_partial_overlap);
  henhouse_PartialOverlap both = plan.failed.bad_map.partial_overlap;
  assert(both.setting.size == 4 && memcmp(both.setting.data, "7fff", 4) == 0);
  assert(both.reading.size == 5 && memcmp(both.reading.data, "fffff", 5) == 0);
  henhouse_drop_PlanError(&plan.failed);
  free(names), free(readings);
}

int main(void) {
  check_forgotten_scale();
  check_map_without_settings();
  check_values_outside_their_types();
  check_reply_sizes();
  check_poll_noise();
  check_write_noise();
  check_full_map(1, 1, false, 2 * ADDRESSES);
  check_full_map(125, 1, true, ADDRESSES);
  check_full_map(125, 16, false, 2 * ((ADDRESSES + 124) / 125));
  check_full_write(1, 1, 1, ADDRESSES);
  check_full_write(123, 1, 2, ADDRESSES / 2);
  check_full_write(123, 1, 1, (ADDRESSES + 122) / 123);
  check_full_write(123, 2, 2, (ADDRESSES + 121) / 122);
  // These are both end bits, and one more in each byte, with bits between that have to be kept.
  check_full_switch(1 << 15 | 1 << 8 | 1 << 3 | 1 << 0);
  check_full_switch(0xffff);
  check_widest_overlaps();
  return EXIT_SUCCESS;
}
