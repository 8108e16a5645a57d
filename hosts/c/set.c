// Changes settings of a made-up henhouse controller, and prints the requests and what came of them.
//
//   set [NAME NUMBER]...
//
// A flag's number is 1 for on and 0 for off.
#include <stdio.h>
#include <stdlib.h>
#include <string.h>

#include "controller.h"
#include "henhouse.h"
#include "literals.h"

static henhouse_Reading readings[] = {
    {TEXT("target"), henhouse_Bank_holding, 10, .writable = BETWEEN(15, 32),
     .format = INTEGER(.encoding = henhouse_Encoding_int16, .scale = DIVIDED_BY(10))},
    {TEXT("night_offset"), henhouse_Bank_holding, 11, .writable = BETWEEN(-5, 5),
     .format = INTEGER(.encoding = henhouse_Encoding_int16, .scale = DIVIDED_BY(10))},
    {TEXT("ration"), henhouse_Bank_holding, 12, .writable = BETWEEN(0, 5000),
     .format = INTEGER(.encoding = henhouse_Encoding_uint32, .word_order = henhouse_Order_low_first,
                       .scale = DIVIDED_BY(100))},
    {TEXT("ammonia_alarm"), henhouse_Bank_holding, 15, .writable = BETWEEN(5, 25.1),
     .format = FLOAT(.scale = DIVIDED_BY(1))},
    {TEXT("lights"), henhouse_Bank_holding, 17, .writable = BETWEEN(0, 1),
     .format = FLAG(.bit = 0)},
    {TEXT("feeder"), henhouse_Bank_holding, 17, .writable = BETWEEN(0, 1),
     .format = FLAG(.bit = 3)},
    {TEXT("flock_age"), henhouse_Bank_holding, 50,
     .format = INTEGER(.encoding = henhouse_Encoding_uint16, .scale = DIVIDED_BY(1))},
};

static const henhouse_RegisterMap map = {
    .unit = 17,
    .max_registers = 32,
    .max_write_registers = 3,
    .readings = {.data = readings, .size = COUNT(readings)},
};

// This one has no ammonia alarm, though the map doesn't know that.
static Controller controller = {
    .unit = 17,
    .max_write_registers = 3,
    .is_forbidden[HOLDING] = {[15] = true, true},
};

static void print_new_values(const henhouse_WriteRequest *request) {
  henhouse_NewValueList settings = henhouse_WriteRequest_settings(request);
  for (size_t i = 0; i < settings.size; i++) {
    printf("  %.*s: %.10g\n", SHOW(settings.data[i].name), settings.data[i].value);
  }
  henhouse_drop_NewValueList(&settings);
}

// Says why each of the request's settings wasn't confirmed, and frees the reason.
static void print_loss(const henhouse_WriteRequest *request, const char *what,
                       henhouse_Text reason) {
  henhouse_NewValueList settings = henhouse_WriteRequest_settings(request);
  for (size_t i = 0; i < settings.size; i++) {
    printf("  %.*s: %s (%.*s)\n", SHOW(settings.data[i].name), what, SHOW(reason));
  }
  henhouse_drop_NewValueList(&settings);
  henhouse_drop_Text(&reason);
}

// Returns whether the device confirmed the write.
static bool write_once(const henhouse_WriteRequest *request) {
  henhouse_U8List frame = henhouse_WriteRequest_frame(request);
  printf("request");
  for (size_t i = 0; i < frame.size; i++) printf(" %02x", frame.data[i]);
  printf("\n");

  // A real daemon discards stale input here, writes the frame, drops its adapter's echo if it has
  // one, and reads until the line is quiet.
  uint8_t bytes[MAX_FRAME];
  size_t size = exchange_write(&controller, frame.data, frame.size, bytes);
  henhouse_drop_U8List(&frame);

  henhouse_WriteReplyOrBadReply reply =
      henhouse_WriteRequest_check_reply(request, (henhouse_Bytes){bytes, size});
  if (reply.kind == henhouse_WriteReplyOrBadReply_failed) {
    // The device may have made the change, and only a poll can tell.
    print_loss(request, "unknown", henhouse_bad_reply_text(reply.failed));
    return false;
  }

  if (reply.ok.kind == henhouse_WriteReply_refused) {
    print_loss(request, "refused", henhouse_refusal_text(reply.ok.refused));
    return false;
  }

  print_new_values(request);
  return true;
}

int main(int argc, char **argv) {
  if (argc % 2 == 0) {
    fprintf(stderr, "usage: set [NAME NUMBER]...\n");
    return EXIT_FAILURE;
  }

  size_t count = argc / 2;
  henhouse_Change changes[count + 1];  // An array can't be empty.
  for (size_t i = 0; i < count; i++) {
    char *name = argv[2 * i + 1], *number = argv[2 * i + 2], *end;
    changes[i] = (henhouse_Change){{name, strlen(name), 0}, .number = strtod(number, &end)};
    if (end == number || *end != '\0') {
      fprintf(stderr, "set: %s isn't a number\n", number);
      return EXIT_FAILURE;
    }
  }

  // A name that isn't UTF-8 stops the call, which would abort the process outside henhouse_TRY.
  henhouse_WriteRequestListOrWriteError plan;
  henhouse_ChangeSlice asked = {changes, count};
  if (henhouse_TRY(NULL, plan = henhouse_plan_writes(&map, asked)) != henhouse_RETURNED) {
    fprintf(stderr, "set: %s\n", henhouse_stopped());
    return EXIT_FAILURE;
  }

  if (plan.kind == henhouse_WriteRequestListOrWriteError_failed) {
    henhouse_Text message = henhouse_write_error_text(&plan.failed);
    fprintf(stderr, "set: %.*s\n", SHOW(message));
    henhouse_drop_Text(&message);
    henhouse_drop_WriteError(&plan.failed);
    return EXIT_FAILURE;
  }

  // Requests succeed or fail one by one, and nothing undoes those that were confirmed.
  size_t confirmed = 0;
  for (size_t i = 0; i < plan.ok.size; i++) confirmed += write_once(&plan.ok.data[i]);

  int status = confirmed == plan.ok.size ? EXIT_SUCCESS : EXIT_FAILURE;
  henhouse_drop_WriteRequestList(&plan.ok);
  return status;
}
