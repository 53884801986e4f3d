// Times `follow` with a limit of 3, after whole checkouts of an 8 by 8 machine with up to five
// random faults. Its arguments are how many machines to try with each number of faults, and how many
// of their switches are closed at rest. With --shared-return after those, the lamps share their return too.
#include "checkout.h"

enum { LIMIT = 3, MOST_FAULTS = 5, MOST_SECONDS = 5 };

// The kind is drawn first half of the time, so that the rare kinds come up too.
static pinball_Fault any_fault(pinball_FaultList all) {
  pinball_FaultKind kind = (pinball_FaultKind)(rand() % (pinball_FaultKind_grounded_line + 1));
  pinball_Fault fault;
  int tries = rand() % 2 ? 1 : 100;
  do fault = all.data[(size_t)rand() % all.size];
  while (fault.kind != kind && --tries > 0);
  return fault;
}

static void draw_from_different_parts(pinball_FaultList all, pinball_Fault *faults, size_t count) {
  for (size_t drawn = 0; drawn < count;) {
    faults[drawn] = any_fault(all);
    size_t first = 0;
    while (!is_same_text(faults[first].part, faults[drawn].part)) first++;
    if (first == drawn) drawn++;
  }
}

// Returns how long it took, and counts the machines that nothing explains.
static double follow(const pinball_Machine *machine, Log log, pinball_OfferList offers, size_t fault_count,
                     int *unexplained) {
  double start = seconds();
  pinball_ProgressOrMistake result = pinball_Machine_follow(
      machine, (pinball_EntrySlice){log.data, log.size}, (pinball_OfferSlice){offers.data, offers.size}, LIMIT);
  double taken = seconds() - start;

  EXPECT(result.kind == pinball_ProgressOrMistake_ok && taken < MOST_SECONDS);
  EXPECT((size_t)result.ok.fault_count <= fault_count);
  EXPECT(fault_count > LIMIT || result.ok.verdict != pinball_Verdict_unexplained);
  *unexplained += result.ok.verdict == pinball_Verdict_unexplained;
  pinball_drop_Progress(&result.ok);
  return taken;
}

// Each machine is checked out, has one fault repaired, and is checked out again.
static void time_machines(const pinball_Wiring *wiring, int rounds) {
  pinball_MachineOrWiringProblem made = pinball_Machine_new(wiring);
  EXPECT(made.kind == pinball_MachineOrWiringProblem_ok);
  pinball_FaultList all = pinball_Machine_faults(&made.ok);
  pinball_OfferList offers = pinball_Machine_usual_tests(&made.ok, &sample_efforts);

  for (size_t count = 1; count <= MOST_FAULTS; count++) {
    double total = 0, longest = 0;
    int unexplained = 0;
    for (int round = 0; round < rounds; round++) {
      pinball_Fault faults[MOST_FAULTS];
      draw_from_different_parts(all, faults, count);
      Log log = {0};
      for (size_t repairs = 0; repairs <= 1; repairs++) {
        if (repairs) PUSH(log, .kind = pinball_Entry_repaired, .repaired = faults[0].part);
        check_out(&made.ok, wiring, (pinball_FaultSlice){faults + repairs, count - repairs}, round % 2, &log);
        double taken = follow(&made.ok, log, offers, count, &unexplained);
        total += taken;
        if (taken > longest) longest = taken;
      }
      drop_log(log);
    }
    printf("  %zu faults: %.3f s on average, and %.3f s at most. %d of %d calls were unexplained.\n",
           count, total / (2 * rounds), longest, unexplained, 2 * rounds);
  }

  pinball_drop_OfferList(&offers);
  pinball_drop_FaultList(&all);
  pinball_drop_Machine(&made.ok);
}

int main(int argument_count, char **arguments) {
  bool has_shared_return = argument_count == 4 && strcmp(arguments[3], "--shared-return") == 0;
  EXPECT(argument_count == 3 || has_shared_return);
  size_t closed = (size_t)atoi(arguments[2]);
  pinball_Wiring wiring = has_shared_return ? describe_long_string(8, false) : describe_plain(8);
  wiring = close_at_rest(wiring, closed);

  printf("With %zu switches closed at rest%s:\n", closed, has_shared_return ? ", and a shared return" : "");
  time_machines(&wiring, atoi(arguments[1]));
}
