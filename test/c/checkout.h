// Logs a whole checkout of a large machine.
#ifndef CHECKOUT_H
#define CHECKOUT_H

#include "machines.h"

typedef struct { pinball_Entry *data; size_t size; } Log;

static void observe(const pinball_Machine *machine, pinball_FaultSlice faults, pinball_Test test, Log *log) {
  pinball_ReadingOrMistake seen = pinball_Machine_predict_together(machine, faults, &test);
  EXPECT(seen.kind == pinball_ReadingOrMistake_ok);
  PUSH(*log, .kind = pinball_Entry_observed, .observed = {test, seen.ok});
}

// Holds nothing, holds each switch alone and energizes each lamp, from the first or from the last.
static void check_out(const pinball_Machine *machine, const pinball_Wiring *wiring, pinball_FaultSlice faults,
                      bool is_backward, Log *log) {
  observe(machine, faults, (pinball_Test){.kind = pinball_Test_hold}, log);
  size_t count = wiring->grid.switches.size;
  for (size_t i = 0; i < count; i++) {
    int64_t *number = &wiring->grid.switches.data[is_backward ? count - 1 - i : i].number;
    observe(machine, faults, (pinball_Test){.kind = pinball_Test_hold, .hold = {number, 1, 0}}, log);
  }
  count = wiring->loads.size;
  for (size_t i = 0; i < count; i++) {
    pinball_Text lamp = wiring->loads.data[is_backward ? count - 1 - i : i].name;
    observe(machine, faults, (pinball_Test){.kind = pinball_Test_energize, .energize = lamp}, log);
  }
}

static inline void drop_log(Log log) {
  for (size_t i = 0; i < log.size; i++) {
    if (log.data[i].kind == pinball_Entry_observed) pinball_drop_Reading(&log.data[i].observed.reading);
  }
  free(log.data);
}

#endif
