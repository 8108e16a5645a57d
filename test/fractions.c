// Tests a map with a code and a scale that look as if they needed fractions. fractions.sh runs it,
// and checks that it doesn't build with a fraction in place of any of these numbers.
#include <assert.h>
#include <string.h>

#include "henhouse.h"
#include "literals.h"

#ifndef CODE
#define CODE -9999
#endif
#ifndef MULTIPLIER
#define MULTIPLIER 5
#endif
#ifndef OFFSET
#define OFFSET 0
#endif
#ifndef DIVISOR
#define DIVISOR 2
#endif

static const henhouse_RegisterMap map = {
    .unit = 17,
    .max_registers = 32,
    .max_write_registers = 3,
    .readings = LIST(
        henhouse_Reading,
        {TEXT("outside"), henhouse_Bank_holding, 0,
         .format = INTEGER(.encoding = henhouse_Encoding_int16, .scale = DIVIDED_BY(10),
                           .missing = LIST(int64_t, CODE))},
        {TEXT("water"), henhouse_Bank_holding, 1, .writable = BETWEEN(0, 100),
         .format = INTEGER(.encoding = henhouse_Encoding_uint16,
                           .scale = {.multiplier = MULTIPLIER, .offset = OFFSET,
                                     .divisor = DIVISOR})},
        {TEXT("ammonia"), henhouse_Bank_holding, 2,
         .format = FLOAT(.scale = DIVIDED_BY(1), .missing = LIST(float, -999.9f))}),
};

static henhouse_Value polled(henhouse_Text name, henhouse_Bytes bytes) {
  henhouse_RequestListOrPlanError plan = henhouse_plan(&map, (henhouse_TextSlice){&name, 1});
  assert(plan.kind == henhouse_RequestListOrPlanError_ok);
  henhouse_ReplyOrBadReply reply = henhouse_Request_decode(&plan.ok.data[0], bytes);
  assert(reply.kind == henhouse_ReplyOrBadReply_ok && reply.ok.kind == henhouse_Reply_samples);

  henhouse_Value value = reply.ok.samples.data[0].value;  // None of them is a text.
  henhouse_drop_Reply(&reply.ok);
  henhouse_drop_RequestList(&plan.ok);
  return value;
}

#define POLLED(name, ...) \
  polled((henhouse_Text)TEXT(name), (henhouse_Bytes)LIST(uint8_t, __VA_ARGS__))

int main(void) {
  henhouse_Value outside = POLLED("outside", 0x11, 0x03, 0x02, 0xd8, 0xf1, 0xe2, 0x03);
  henhouse_Value water = POLLED("water", 0x11, 0x03, 0x02, 0x00, 0x0a, 0xf9, 0x80);
  henhouse_Value ammonia = POLLED("ammonia", 0x11, 0x03, 0x04, 0xc4, 0x79, 0xf9, 0x9a, 0xc5, 0x20);
  assert(outside.kind == henhouse_Value_absent && ammonia.kind == henhouse_Value_absent);
  assert(water.kind == henhouse_Value_measurement && water.measurement == 25);

  henhouse_WriteRequestListOrWriteError plan =
      henhouse_plan_writes(&map, (henhouse_ChangeSlice)LIST(henhouse_Change, {TEXT("water"), 50}));
  assert(plan.kind == henhouse_WriteRequestListOrWriteError_ok);
  henhouse_U8List frame = henhouse_WriteRequest_frame(&plan.ok.data[0]);
  assert(frame.size == 8 && memcmp(frame.data, "\x11\x06\x00\x01\x00\x14\xda\x95", 8) == 0);
  henhouse_drop_U8List(&frame);
  henhouse_drop_WriteRequestList(&plan.ok);
}
