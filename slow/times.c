// Times the calls that README.md lists, apart from those that test/c times. Each has the usual tests
// on offer, and `follow` has a limit of 3.
#include "checkout.h"
#include <sys/resource.h>
#include <sys/wait.h>
#include <unistd.h>

enum { LIMIT = 3, STRINGS = 3, SHUFFLES = 8 };

typedef enum { DIAGNOSE_NO_NOTES, FOLLOW_NO_NOTES, FOLLOW_CHECKOUT, FOLLOW_DEAD_LAMPS } Call;

static void time_call(const char *label, const pinball_Wiring *wiring, Call call, const pinball_Fault *faults) {
  pinball_MachineOrWiringProblem made = pinball_Machine_new(wiring);
  EXPECT(made.kind == pinball_MachineOrWiringProblem_ok);
  pinball_OfferList usual = pinball_Machine_usual_tests(&made.ok, &sample_efforts);
  pinball_OfferSlice offers = {usual.data, usual.size};

  Log log = {0};
  if (call == FOLLOW_CHECKOUT) check_out(&made.ok, wiring, (pinball_FaultSlice){faults, LIMIT}, false, &log);
  for (int i = 0; call == FOLLOW_DEAD_LAMPS && i < LIMIT; i++) {
    pinball_Test test = {.kind = pinball_Test_energize, .energize = faults[i].part};
    observe(&made.ok, (pinball_FaultSlice){faults, LIMIT}, test, &log);
  }

  double start = seconds();
  size_t suspect_count;
  if (call == DIAGNOSE_NO_NOTES) {
    suspect_count = diagnose(&made.ok, (pinball_ObservationSlice){NULL, 0}, usual).suspects.size;
  } else {
    pinball_ProgressOrMistake result =
        pinball_Machine_follow(&made.ok, (pinball_EntrySlice){log.data, log.size}, offers, LIMIT);
    EXPECT(result.kind == pinball_ProgressOrMistake_ok);
    suspect_count = result.ok.suspects.size;
  }
  double taken = seconds() - start;

  struct rusage usage;
  EXPECT(getrusage(RUSAGE_SELF, &usage) == 0);
  printf("%s: %zu suspects, %.3f s, %ld MB\n", label, suspect_count, taken, usage.ru_maxrss / 1024);
}

// Each call has a process of its own, so that the peak of memory is its own, and nothing needs freeing.
static void measure(const char *label, pinball_Wiring wiring, Call call, const pinball_Fault *faults) {
  pid_t id = fork();
  EXPECT(id >= 0);
  if (id == 0) {
    time_call(label, &wiring, call, faults);
    exit(0);
  }
  int status;
  EXPECT(waitpid(id, &status, 0) == id && status == 0);
}

// An 8 by 8 grid, and three strings of lamps that each have a fuse.
static pinball_Wiring describe_strings(int lamp_count, bool is_grounded_at_first_lamp) {
  pinball_Wiring wiring = {.ground = TEXT("ground")};
  PUSH(wiring.supplies, "6V", 2, 0);
  add_grid(&wiring, 8);
  for (int i = 0; i < STRINGS; i++) {
    PUSH(wiring.fuses, name("fuse", i, 0), TEXT("6V"), name("fused", i, 0));
    add_string(&wiring, i, lamp_count, name("fused", i, 0));

    // Grounding the return at the first lamp puts every wire of the string in the last lamp's path.
    if (is_grounded_at_first_lamp) wiring.wires.data[wiring.wires.size - 1].from = name("cold", i, 1);
  }
  return wiring;
}

int main(void) {
  measure("diagnose, 8 by 8", describe_plain(8), DIAGNOSE_NO_NOTES, NULL);
  measure("diagnose, 8 by 8, 64 closed at rest", close_at_rest(describe_plain(8), 64), DIAGNOSE_NO_NOTES, NULL);
  measure("diagnose, 32 by 32", describe_plain(32), DIAGNOSE_NO_NOTES, NULL);
  measure("diagnose, 32 by 32, 32 closed at rest", close_at_rest(describe_plain(32), 32), DIAGNOSE_NO_NOTES, NULL);
  measure("follow, 8 by 8, no notes", describe_plain(8), FOLLOW_NO_NOTES, NULL);
  measure("follow, 32 by 32, no notes", describe_plain(32), FOLLOW_NO_NOTES, NULL);

  pinball_Fault faults[LIMIT] = {
    {TEXT("F1"), pinball_FaultKind_blown_fuse},
    {name("switch", 4, 4), pinball_FaultKind_stuck_open},
    {name("switch", 5, 5), pinball_FaultKind_stuck_open},
  };
  measure("follow, 32 by 32, checkout", describe_plain(32), FOLLOW_CHECKOUT, faults);
  faults[1] = (pinball_Fault){name("row", 0, 4), pinball_FaultKind_grounded_line};
  faults[2] = (pinball_Fault){name("column wire", 5, 5), pinball_FaultKind_broken_wire};
  measure("follow, 32 by 32, checkout with a short", describe_plain(32), FOLLOW_CHECKOUT, faults);

  for (int i = 0; i < STRINGS; i++) faults[i] = (pinball_Fault){name("lamp", i, 21), pinball_FaultKind_dead_load};
  measure("follow, last lamps of strings of 21", describe_strings(21, true), FOLLOW_DEAD_LAMPS, faults);

  pinball_Wiring wiring = describe_strings(50, false);
  for (int i = 0; i < STRINGS; i++) faults[i] = (pinball_Fault){name("return", i, 25), pinball_FaultKind_broken_wire};
  for (int round = 0; round <= SHUFFLES; round++) {
    measure("follow, strings of 50 with broken returns", wiring, FOLLOW_CHECKOUT, faults);
    SHUFFLE(wiring.wires);
  }
}
