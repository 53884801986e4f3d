// A machine with a full grid of SIDE by SIDE switches, and as many lamps on one shared wire. Real
// machines have grids of about 8 by 8.
#ifndef LARGE_H
#define LARGE_H

#define _GNU_SOURCE
#include <time.h>
#include "literals.h"
#include "testing.h"

static const pinball_Efforts efforts = {
  .hold_one = 5, .hold_three = 20, .energize = 10, .power_at = 45, .continuity = 90, .diode = 120,
};

// The description's memory is kept until the program ends.
static pinball_Text name(const char *kind, int column, int row) {
  char *text;
  int size = asprintf(&text, "%s %d.%d", kind, column, row);
  EXPECT(size > 0);
  return (pinball_Text){text, (size_t)size, 0};
}

#define PUSH(list, ...) do { \
    (list).data = realloc((list).data, ((list).size + 1) * sizeof *(list).data); \
    EXPECT((list).data != NULL); \
    (list).data[(list).size++] = (__typeof__(*(list).data)){__VA_ARGS__}; \
  } while (0)

static inline pinball_Wiring describe(int side) {
  pinball_Wiring wiring = {.ground = TEXT("ground")};
  pinball_Text last_socket = TEXT("fused");
  PUSH(wiring.supplies, "6V", 2, 0);
  PUSH(wiring.fuses, TEXT("F1"), TEXT("6V"), last_socket);

  for (int i = 1; i <= side; i++) {
    PUSH(wiring.grid.columns, name("column", i, 0), name("column lug", i, 0));
    PUSH(wiring.grid.rows, name("row", 0, i), name("row lug", 0, i));
  }

  for (int c = 1; c <= side; c++) {
    for (int r = 1; r <= side; r++) {
      pinball_Text column_lug = name("column lug", c, r), row_lug = name("row lug", c, r);
      pinball_Text socket = name("socket", c, r);
      PUSH(wiring.wires, name("column wire", c, r), name("column lug", c, r - 1), column_lug);
      PUSH(wiring.wires, name("row wire", c, r), name("row lug", c - 1, r), row_lug);
      PUSH(wiring.grid.switches, 1000 * c + r, name("switch", c, r), column_lug, row_lug, false);
      PUSH(wiring.wires, name("lamp wire", c, r), last_socket, socket);
      PUSH(wiring.loads, name("lamp", c, r), socket, wiring.ground);
      last_socket = socket;
    }
  }
  return wiring;
}

static inline double seconds(void) {
  struct timespec now;
  clock_gettime(CLOCK_MONOTONIC, &now);
  return (double)now.tv_sec + (double)now.tv_nsec / 1e9;
}

#endif
