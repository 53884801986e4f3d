// Times the library on a machine with a full grid of SIDE by SIDE switches, and as many lamps on one
// shared wire. Real machines have grids of about 8 by 8.
#define _GNU_SOURCE
#include <time.h>
#include "literals.h"
#include "testing.h"

// The description's memory is kept until the program ends.
static pinball_Text name(const char *kind, int column, int row) {
  char *text;
  int size = asprintf(&text, "%s %d.%d", kind, column, row);
  EXPECT(size > 0);
  return (pinball_Text){text, (size_t)size, 0};
}

#define PUSH(list, ...) do { \
    (list).data = realloc((list).data, ((list).size + 1) * sizeof *(list).data); \
    EXPECT((list).data != NULL); \
    (list).data[(list).size++] = (__typeof__(*(list).data)){__VA_ARGS__}; \
  } while (0)

static pinball_Wiring describe(int side) {
  pinball_Wiring wiring = {.ground = TEXT("ground")};
  pinball_Text last_socket = TEXT("fused");
  PUSH(wiring.supplies, "6V", 2, 0);
  PUSH(wiring.fuses, TEXT("F1"), TEXT("6V"), last_socket);

  for (int i = 1; i <= side; i++) {
    PUSH(wiring.grid.columns, name("column", i, 0), name("column lug", i, 0));
    PUSH(wiring.grid.rows, name("row", 0, i), name("row lug", 0, i));
  }

  for (int c = 1; c <= side; c++) {
    for (int r = 1; r <= side; r++) {
      pinball_Text column_lug = name("column lug", c, r), row_lug = name("row lug", c, r);
      pinball_Text socket = name("socket", c, r);
      PUSH(wiring.wires, name("column wire", c, r), name("column lug", c, r - 1), column_lug);
      PUSH(wiring.wires, name("row wire", c, r), name("row lug", c - 1, r), row_lug);
      PUSH(wiring.grid.switches, 1000 * c + r, name("switch", c, r), column_lug, row_lug, false);
      PUSH(wiring.wires, name("lamp wire", c, r), last_socket, socket);
      PUSH(wiring.loads, name("lamp", c, r), socket, wiring.ground);
      last_socket = socket;
    }
  }
  return wiring;
}

static double seconds(void) {
  struct timespec now;
  clock_gettime(CLOCK_MONOTONIC, &now);
  return (double)now.tv_sec + (double)now.tv_nsec / 1e9;
}

int main(int argument_count, char **arguments) {
  EXPECT(argument_count == 2);
  pinball_Wiring wiring = describe(atoi(arguments[1]));
  pinball_Efforts efforts = {
    .hold_one = 5, .hold_three = 20, .energize = 10, .power_at = 45, .continuity = 90, .diode = 120,
  };

  double start = seconds();
  pinball_MachineOrWiringProblem made = pinball_Machine_new(&wiring);
  EXPECT(made.kind == pinball_MachineOrWiringProblem_ok);
  pinball_FaultList faults = pinball_Machine_faults(&made.ok);
  pinball_OfferList offers = pinball_Machine_usual_tests(&made.ok, &efforts);
  printf("%zu faults and %zu tests, compiled in %.3f s\n", faults.size, offers.size, seconds() - start);

  start = seconds();
  pinball_Diagnosis first = diagnose(&made.ok, (pinball_ObservationSlice){NULL, 0}, offers);
  EXPECT(first.suspects.size == faults.size);
  printf("The first suggestion took %.3f s\n", seconds() - start);

  start = seconds();
  size_t count = expect_to_find(&made.ok, offers, faults.data[faults.size / 4]);
  printf("A whole search took %zu tests and %.3f s\n", count, seconds() - start);

  pinball_drop_Diagnosis(&first);
  pinball_drop_OfferList(&offers);
  pinball_drop_FaultList(&faults);
  pinball_drop_Machine(&made.ok);
}
