// Checks that `follow` takes about as long whatever order a machine's parts are listed in. These
// machines have long strings of lamps, where any of many faults could put out each lamp.
#include "checkout.h"

enum { LIMIT = 3, MACHINES = 12, SHUFFLES = 3 };

typedef struct { pinball_Verdict verdict; int64_t fault_count; size_t suspect_count; double seconds; } Outcome;

// Follows a whole checkout. The time is the processor's, so that other programs don't add to it.
static Outcome follow(const pinball_Wiring *wiring, pinball_Fault faults[static LIMIT]) {
  pinball_MachineOrWiringProblem made = pinball_Machine_new(wiring);
  EXPECT(made.kind == pinball_MachineOrWiringProblem_ok);
  pinball_OfferList offers = pinball_Machine_usual_tests(&made.ok, &sample_efforts);
  Log log = {0};
  check_out(&made.ok, wiring, (pinball_FaultSlice){faults, LIMIT}, false, &log);

  clock_t start = clock();
  pinball_ProgressOrMistake result = pinball_Machine_follow(
      &made.ok, (pinball_EntrySlice){log.data, log.size}, (pinball_OfferSlice){offers.data, offers.size}, LIMIT);
  double taken = (double)(clock() - start) / CLOCKS_PER_SEC;
  EXPECT(result.kind == pinball_ProgressOrMistake_ok);
  Outcome outcome = {result.ok.verdict, result.ok.fault_count, result.ok.suspects.size, taken};

  pinball_drop_Progress(&result.ok);
  drop_log(log);
  pinball_drop_OfferList(&offers);
  pinball_drop_Machine(&made.ok);
  return outcome;
}

static void test_either_fuse_first(int side, bool has_connectors, size_t suspect_count) {
  pinball_Wiring wiring = describe_long_string(side, has_connectors);
  pinball_Fault faults[LIMIT] = {
    {TEXT("F1"), pinball_FaultKind_blown_fuse},
    {name("switch", 4, 4), pinball_FaultKind_stuck_open},
    {name("switch", 5, 5), pinball_FaultKind_stuck_open},
  };
  for (int i = 0; i < 2; i++) {
    Outcome outcome = follow(&wiring, faults);
    printf("%d by %d with %.*s first took %.3f s\n", side, side, PRINTED(wiring.fuses.data[0].name), outcome.seconds);
    EXPECT(outcome.verdict == pinball_Verdict_keep_testing && outcome.fault_count == 3);
    EXPECT(outcome.suspect_count == suspect_count);
    EXPECT(outcome.seconds < 1);
    SWAP(wiring.fuses, 0, 1);
  }
}

// It has an 8 by 8 grid and one or two fused strings, which may all be behind a main fuse. A string's
// fuse is blown. Each other fault is another string's fuse, one of its lamps or a switch.
static pinball_Wiring any_machine(pinball_Fault faults[static LIMIT]) {
  pinball_Wiring wiring = {.ground = TEXT("ground")};
  pinball_Text power = TEXT("6V");
  PUSH(wiring.supplies, "6V", 2, 0);
  if (rand() % 2) {
    PUSH(wiring.fuses, TEXT("main fuse"), power, TEXT("bus"));
    power = (pinball_Text)TEXT("bus");
  }

  add_connectors(&wiring, rand() % 3);
  PUSH(wiring.fuses, TEXT("grid fuse"), power, TEXT("logic"));
  power_grid(&wiring, (pinball_Text)TEXT("logic"));
  add_grid(&wiring, 8);
  int string_count = 1 + rand() % 2;
  for (int i = 0; i < string_count; i++) {
    PUSH(wiring.fuses, name("fuse", i, 0), power, name("fused", i, 0));
    add_string(&wiring, i, i == 0 ? 40 + rand() % 25 : 3 + rand() % 10, name("fused", i, 0));
  }

  for (int i = 0; i < LIMIT; i++) {
    if (i == 0 || (i < string_count && rand() % 3 == 0)) {
      faults[i] = (pinball_Fault){name("fuse", i, 0), pinball_FaultKind_blown_fuse};
    } else if (string_count > 1 && rand() % 2) {
      faults[i] = (pinball_Fault){name("lamp", 1, 2 * i - 1), pinball_FaultKind_dead_load};
    } else {
      faults[i] = (pinball_Fault){name("switch", 1 + rand() % 8, 1 + rand() % 8), pinball_FaultKind_stuck_open};
    }
  }
  return wiring;
}

// The checkout goes in the order of the switches and the loads, so the log is shuffled too.
static void test_any_order(void) {
  pinball_Fault faults[LIMIT];
  pinball_Wiring wiring = any_machine(faults);
  Outcome first = follow(&wiring, faults);
  double shortest = first.seconds, longest = first.seconds;
  for (int round = 0; round < SHUFFLES; round++) {
    SHUFFLE(wiring.fuses);
    SHUFFLE(wiring.wires);
    SHUFFLE(wiring.connectors);
    SHUFFLE(wiring.loads);
    SHUFFLE(wiring.grid.switches);
    Outcome outcome = follow(&wiring, faults);
    EXPECT(outcome.verdict == first.verdict && outcome.fault_count == first.fault_count);
    EXPECT(outcome.suspect_count == first.suspect_count);
    if (outcome.seconds < shortest) shortest = outcome.seconds;
    if (outcome.seconds > longest) longest = outcome.seconds;
  }
  printf("A shuffled machine took from %.3f to %.3f s\n", shortest, longest);
  EXPECT(longest < 5 * shortest + 0.1);
}

int main(void) {
  for (int i = 0; i < MACHINES; i++) test_any_order();
  test_either_fuse_first(8, true, 18);
  test_either_fuse_first(12, false, 3);
}
