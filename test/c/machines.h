// Describes large machines to time the library on. Real ones have grids of about 8 by 8.
#ifndef MACHINES_H
#define MACHINES_H

#define _GNU_SOURCE
#include <time.h>
#include "sample.h"
#include "testing.h"

// The description's memory is kept until the program ends.
static pinball_Text name(const char *kind, int column, int row) {
  char *text;
  int size = asprintf(&text, "%s %d.%d", kind, column, row);
  EXPECT(size > 0);
  return (pinball_Text){text, (size_t)size, 0};
}

#define PUSH(list, ...) do { \
    (list).data = realloc((list).data, ((list).size + 1) * sizeof *(list).data); \
    EXPECT((list).data != NULL); \
    (list).data[(list).size++] = (__typeof__(*(list).data)){__VA_ARGS__}; \
  } while (0)

#define SWAP(list, i, j) do { \
    __typeof__(*(list).data) kept = (list).data[i]; \
    (list).data[i] = (list).data[j]; \
    (list).data[j] = kept; \
  } while (0)

#define SHUFFLE(list) for (size_t i = 1; i < (list).size; i++) { \
    size_t j = (size_t)rand() % (i + 1); \
    SWAP(list, i, j); \
  }

// The columns, the rows, the grid's power and the lamps each have connectors of their own.
typedef enum { COLUMNS, ROWS, GRID_POWER, LAMPS, HARNESS_COUNT } Harness;

// Leads a point through each of a harness's connectors, with a wire after each pin, and returns the end.
static inline pinball_Text through(pinball_Wiring *wiring, Harness harness, pinball_Text point) {
  for (size_t at = harness; at < wiring->connectors.size; at += HARNESS_COUNT) {
    int plug = (int)at, pin = (int)wiring->connectors.data[at].pins.size;
    PUSH(wiring->connectors.data[at].pins, name("pin", plug, pin), point, name("crimp", plug, pin));
    point = name("lead end", plug, pin);
    PUSH(wiring->wires, name("lead", plug, pin), name("crimp", plug, pin), point);
  }
  return point;
}

static inline void power_grid(pinball_Wiring *wiring, pinball_Text power) {
  wiring->grid.power = (pinball_TextOrNone){true, through(wiring, GRID_POWER, power)};
}

// Every place has a switch, and each line goes from switch to switch.
static inline void add_grid(pinball_Wiring *wiring, int side) {
  pinball_Grid *grid = &wiring->grid;
  pinball_Text row_ends[side + 1];
  for (int r = 1; r <= side; r++) {
    PUSH(grid->rows, name("row", 0, r), name("receiver", 0, r));
    row_ends[r] = through(wiring, ROWS, name("receiver", 0, r));
  }

  for (int c = 1; c <= side; c++) {
    PUSH(grid->columns, name("column", c, 0), name("driver", c, 0));
    pinball_Text column_end = through(wiring, COLUMNS, name("driver", c, 0));
    for (int r = 1; r <= side; r++) {
      PUSH(wiring->wires, name("column wire", c, r), column_end, name("column lug", c, r));
      PUSH(wiring->wires, name("row wire", c, r), row_ends[r], name("row lug", c, r));
      column_end = name("column lug", c, r);
      row_ends[r] = name("row lug", c, r);
      PUSH(grid->switches, 1000 * c + r, name("switch", c, r), column_end, row_ends[r], false);
    }
  }
}

// Each lamp has a stretch of the feed, and one of the return, which is grounded at the last lamp's end.
static inline void add_string(pinball_Wiring *wiring, int string, int lamp_count, pinball_Text power) {
  pinball_Text hot = through(wiring, LAMPS, power), ground = through(wiring, LAMPS, wiring->ground);
  for (int i = 1; i <= lamp_count; i++) {
    pinball_Text cold = name("cold", string, i);
    PUSH(wiring->wires, name("feed", string, i), hot, name("hot", string, i));
    PUSH(wiring->wires, name("return", string, i), cold, i < lamp_count ? name("cold", string, i + 1) : ground);
    hot = name("hot", string, i);
    PUSH(wiring->loads, name("lamp", string, i), hot, cold);
  }
}

// Add these first, so that the other parts are led through them.
static inline void add_connectors(pinball_Wiring *wiring, int per_harness) {
  for (int i = 0; i < per_harness * HARNESS_COUNT; i++) PUSH(wiring->connectors, .name = name("plug", i, 0));
}

// A grid, and a lamp for each switch on a shared feed and return. F1 powers the lamps, and F2 the grid.
static inline pinball_Wiring describe_long_string(int side, bool has_connectors) {
  pinball_Wiring wiring = {.ground = TEXT("ground")};
  PUSH(wiring.supplies, "6V", 2, 0);
  PUSH(wiring.supplies, "12V", 3, 0);
  PUSH(wiring.fuses, TEXT("F1"), TEXT("6V"), TEXT("fused"));
  PUSH(wiring.fuses, TEXT("F2"), TEXT("12V"), TEXT("logic"));
  if (has_connectors) add_connectors(&wiring, 3);
  power_grid(&wiring, (pinball_Text)TEXT("logic"));
  add_grid(&wiring, side);
  add_string(&wiring, 1, side * side, (pinball_Text)TEXT("fused"));
  return wiring;
}

// A grid, and a lamp for each switch. The lamps share a feed, and each goes straight to ground.
static inline pinball_Wiring describe_plain(int side) {
  pinball_Wiring wiring = {.ground = TEXT("ground")};
  PUSH(wiring.supplies, "6V", 2, 0);
  PUSH(wiring.fuses, TEXT("F1"), TEXT("6V"), name("hot", 1, 0));
  add_grid(&wiring, side);
  for (int i = 1; i <= side * side; i++) {
    PUSH(wiring.wires, name("feed", 1, i), name("hot", 1, i - 1), name("hot", 1, i));
    PUSH(wiring.loads, name("lamp", 1, i), name("hot", 1, i), wiring.ground);
  }
  return wiring;
}

// Makes this many switches closed at rest, taking every fifth.
static inline pinball_Wiring close_at_rest(pinball_Wiring wiring, size_t count) {
  pinball_SwitchList switches = wiring.grid.switches;
  for (size_t i = 0; i < count; i++) switches.data[i * 5 % switches.size].is_closed_at_rest = true;
  return wiring;
}

static inline double seconds(void) {
  struct timespec now;
  clock_gettime(CLOCK_MONOTONIC, &now);
  return (double)now.tv_sec + (double)now.tv_nsec / 1e9;
}

#endif
