// Polls a made-up henhouse controller once, and prints the requests and the readings.
//
//   poll [NAME...]    With no names, it asks for everything in the map.
#include <stdio.h>
#include <stdlib.h>
#include <string.h>

#include "controller.h"
#include "henhouse.h"
#include "literals.h"

static henhouse_Reading readings[] = {
    {TEXT("model"), henhouse_Bank_holding, 0, .format = CHARACTERS(.registers = 6)},
    {TEXT("target_temperature"), henhouse_Bank_holding, 10,
     .format = INTEGER(.encoding = henhouse_Encoding_int16, .scale = DIVIDED_BY(10))},
    {TEXT("house_temperature"), henhouse_Bank_input, 0,
     .format = INTEGER(.encoding = henhouse_Encoding_int16, .scale = DIVIDED_BY(10),
                       .missing = LIST(int64_t, 0x8000))},
    {TEXT("outside_temperature"), henhouse_Bank_input, 1,
     .format = INTEGER(.encoding = henhouse_Encoding_int16, .scale = DIVIDED_BY(10),
                       .missing = LIST(int64_t, 0x8000))},
    {TEXT("ammonia_ppm"), henhouse_Bank_input, 4,
     .format = FLOAT(.scale = DIVIDED_BY(1), .missing = LIST(float, -999.9f))},
    {TEXT("fan_running"), henhouse_Bank_input, 7,
     .format = FLAG(.bit = 0, .missing = LIST(int64_t, 0xffff))},
    {TEXT("auger_jammed"), henhouse_Bank_input, 7,
     .format = FLAG(.bit = 3, .missing = LIST(int64_t, 0xffff))},
    {TEXT("feed_used_kg"), henhouse_Bank_input, 12,
     .format = INTEGER(.encoding = henhouse_Encoding_uint32, .word_order = henhouse_Order_low_first,
                       .scale = DIVIDED_BY(100), .missing = LIST(int64_t, 0xffffffff))},
    {TEXT("egg_count"), henhouse_Bank_input, 200,
     .format = INTEGER(.encoding = henhouse_Encoding_uint32, .scale = DIVIDED_BY(1))},
};

static const henhouse_RegisterMap map = {
    .unit = 17,
    .max_registers = 32,
    .forbidden = LIST(henhouse_AddressRange, {.bank = henhouse_Bank_input, .first = 8, .last = 11}),
    .readings = {.data = readings, .size = COUNT(readings)},
};

// This one has no outside sensor, and no egg counter either, though the map doesn't know that.
static const Controller controller = {
    .unit = 17,
    .max_registers = 32,
    .registers[HOLDING] = {0x436f, 0x6f70, 0x2039, 0x3030, 0x2020, [10] = 210},
    .registers[INPUT] = {217, 0x8000, [4] = 0x4148, [7] = 0x0001, [12] = 0xe240, 0x0001},
    .is_forbidden[INPUT] = {[8] = true, true, true, true, [200] = true, true},
};

static void print_sample(const henhouse_Sample *sample) {
  printf("  %.*s: ", SHOW(sample->name));
  switch (sample->value.kind) {
    case henhouse_Value_measurement: printf("%.10g\n", sample->value.measurement); break;
    case henhouse_Value_flag: puts(sample->value.flag ? "yes" : "no"); break;
    case henhouse_Value_text: printf("\"%.*s\"\n", SHOW(sample->value.text)); break;
    case henhouse_Value_absent: puts("no sensor"); break;
    case henhouse_Value_garbled: puts("garbled"); break;
  }
}

// Says why each of the request's readings has no value, and frees the reason.
static void print_loss(const henhouse_Request *request, const char *what, henhouse_Text reason) {
  henhouse_TextList names = henhouse_Request_names(request);
  for (size_t i = 0; i < names.size; i++) {
    printf("  %.*s: %s (%.*s)\n", SHOW(names.data[i]), what, SHOW(reason));
  }
  henhouse_drop_TextList(&names);
  henhouse_drop_Text(&reason);
}

static void poll_once(const henhouse_Request *request) {
  henhouse_U8Array8 frame = henhouse_Request_frame(request);
  printf("request");
  for (size_t i = 0; i < sizeof frame.data; i++) printf(" %02x", frame.data[i]);
  printf("\n");

  // A real daemon discards stale input here, writes the frame, and reads until the line is quiet.
  uint8_t bytes[MAX_FRAME];
  size_t size = exchange(&controller, frame.data, bytes);

  henhouse_ReplyOrBadReply reply = henhouse_Request_decode(request, (henhouse_Bytes){bytes, size});
  if (reply.kind == henhouse_ReplyOrBadReply_failed) {
    print_loss(request, "lost", henhouse_bad_reply_text(reply.failed));
    return;
  }

  if (reply.ok.kind == henhouse_Reply_refused) {
    print_loss(request, "refused", henhouse_refusal_text(reply.ok.refused));
  } else {
    for (size_t i = 0; i < reply.ok.samples.size; i++) print_sample(&reply.ok.samples.data[i]);
  }
  henhouse_drop_Reply(&reply.ok);
}

int main(int argc, char **argv) {
  size_t count = argc > 1 ? (size_t)argc - 1 : COUNT(readings);
  henhouse_Text wanted[count];
  for (size_t i = 0; i < count; i++) {
    wanted[i] = argc > 1 ? (henhouse_Text){argv[i + 1], strlen(argv[i + 1]), 0} : readings[i].name;
  }

  // A name that isn't UTF-8 stops the call, which would abort the process outside henhouse_TRY.
  henhouse_RequestListOrPlanError plan;
  henhouse_TextSlice names = {wanted, count};
  if (henhouse_TRY(NULL, plan = henhouse_plan(&map, names)) != henhouse_RETURNED) {
    fprintf(stderr, "poll: %s\n", henhouse_stopped());
    return EXIT_FAILURE;
  }

  if (plan.kind == henhouse_RequestListOrPlanError_failed) {
    henhouse_Text message = henhouse_plan_error_text(&plan.failed);
    fprintf(stderr, "poll: %.*s\n", SHOW(message));
    henhouse_drop_Text(&message);
    henhouse_drop_PlanError(&plan.failed);
    return EXIT_FAILURE;
  }

  for (size_t i = 0; i < plan.ok.size; i++) poll_once(&plan.ok.data[i]);
  henhouse_drop_RequestList(&plan.ok);
  return EXIT_SUCCESS;
}
