// Times the search for a single fault, on a large machine whose side is its argument.
#include "machines.h"

int main(int argument_count, char **arguments) {
  EXPECT(argument_count == 2);
  pinball_Wiring wiring = describe_plain(atoi(arguments[1]));

  double start = seconds();
  pinball_MachineOrWiringProblem made = pinball_Machine_new(&wiring);
  EXPECT(made.kind == pinball_MachineOrWiringProblem_ok);
  pinball_FaultList faults = pinball_Machine_faults(&made.ok);
  pinball_OfferList offers = pinball_Machine_usual_tests(&made.ok, &sample_efforts);
  printf("%zu faults and %zu tests, compiled in %.3f s\n", faults.size, offers.size, seconds() - start);

  start = seconds();
  pinball_Diagnosis first = diagnose(&made.ok, (pinball_ObservationSlice){NULL, 0}, offers);
  EXPECT(first.suspects.size == faults.size);
  printf("The first suggestion took %.3f s\n", seconds() - start);

  start = seconds();
  size_t count = expect_to_find(&made.ok, offers, faults.data[faults.size / 4]);
  printf("A whole search took %zu tests and %.3f s\n", count, seconds() - start);

  pinball_drop_Diagnosis(&first);
  pinball_drop_OfferList(&offers);
  pinball_drop_FaultList(&faults);
  pinball_drop_Machine(&made.ok);
}
