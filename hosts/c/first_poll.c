#include <stdio.h>

#include "controller.h"  // A pretend device, which stands in for your serial port.
#include "henhouse.h"
#include "literals.h"    // TEXT, LIST and the other shorthand for a map.

static const henhouse_RegisterMap map = {
    .unit = 17,
    .max_registers = 32,
    .readings = LIST(
        henhouse_Reading,
        {TEXT("inside"), henhouse_Bank_input, 0,
         .format = INTEGER(.encoding = henhouse_Encoding_int16, .scale = DIVIDED_BY(10),
                           .missing = LIST(int64_t, 0x8000))},
        {TEXT("outside"), henhouse_Bank_input, 1,
         .format = INTEGER(.encoding = henhouse_Encoding_int16, .scale = DIVIDED_BY(10),
                           .missing = LIST(int64_t, 0x8000))},
        {TEXT("fan"), henhouse_Bank_input, 7, .format = FLAG(.bit = 0)}),
};

static const Controller device = {
    .unit = 17, .max_registers = 32, .registers[INPUT] = {217, 0x8000, [7] = 1}};

static void complain(henhouse_Text message) {
  fprintf(stderr, "%.*s\n", SHOW(message));
  henhouse_drop_Text(&message);
}

static void print_samples(henhouse_SampleList samples) {
  for (size_t i = 0; i < samples.size; i++) {
    henhouse_Value value = samples.data[i].value;
    printf("%.*s: ", SHOW(samples.data[i].name));
    if (value.kind == henhouse_Value_measurement) printf("%g\n", value.measurement);
    if (value.kind == henhouse_Value_flag) puts(value.flag ? "on" : "off");
    if (value.kind == henhouse_Value_absent) puts("no sensor");
  }
}

int main(void) {
  henhouse_TextSlice wanted = LIST(henhouse_Text, TEXT("inside"), TEXT("outside"), TEXT("fan"));
  henhouse_RequestListOrPlanError plan = henhouse_plan(&map, wanted);
  if (plan.kind == henhouse_RequestListOrPlanError_failed) {
    complain(henhouse_plan_error_text(&plan.failed));
    henhouse_drop_PlanError(&plan.failed);
    return 1;
  }

  // A daemon keeps the plan, and runs this loop at each poll.
  for (size_t i = 0; i < plan.ok.size; i++) {
    uint8_t bytes[256];
    henhouse_U8Array8 frame = henhouse_Request_frame(&plan.ok.data[i]);
    size_t size = exchange(&device, frame.data, bytes);

    henhouse_ReplyOrBadReply reply =
        henhouse_Request_decode(&plan.ok.data[i], (henhouse_Bytes){bytes, size});
    if (reply.kind == henhouse_ReplyOrBadReply_failed) {
      complain(henhouse_bad_reply_text(reply.failed));
      continue;
    }

    if (reply.ok.kind == henhouse_Reply_refused) complain(henhouse_refusal_text(reply.ok.refused));
    else print_samples(reply.ok.samples);
    henhouse_drop_Reply(&reply.ok);
  }
  henhouse_drop_RequestList(&plan.ok);
}
