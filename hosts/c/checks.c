// Tests the library through its C interface.
#include <stdio.h>
#include <stdlib.h>
#include <string.h>
#include "sample.h"

#define EXPECT(condition) expect(condition, #condition, __LINE__)

static void expect(bool is_true, const char *condition, int line) {
  if (is_true) return;
  fprintf(stderr, "checks.c:%d: failed: %s\n", line, condition);
  exit(1);
}

static bool is(pinball_Text text, const char *wanted) {
  return text.size == strlen(wanted) && memcmp(text.data, wanted, text.size) == 0;
}

static int predict(const pinball_Machine *machine, pinball_Fault fault, pinball_Test test) {
  pinball_ReadingOrMistake result = pinball_Machine_predict(machine, (pinball_FaultOrNone){true, fault}, &test);
  EXPECT(result.kind == pinball_ReadingOrMistake_ok);
  return result.ok.kind;
}

static void test_a_broken_power_wire(const pinball_Machine *machine) {
  pinball_Fault broken = {TEXT("red, sling to bumper"), pinball_FaultKind_broken_wire};
  pinball_Test sling = {.kind = pinball_Test_energize, .energize = TEXT("sling coil")};
  pinball_Test bumper = {.kind = pinball_Test_energize, .energize = TEXT("bumper coil")};
  EXPECT(predict(machine, broken, sling) == pinball_Reading_yes);
  EXPECT(predict(machine, broken, bumper) == pinball_Reading_no);
}

static void test_a_bad_description(void) {
  pinball_Wiring wiring = sample_wiring;
  wiring.fuses.size = 0;
  pinball_MachineOrWiringProblem made = pinball_Machine_new(&wiring);
  EXPECT(made.kind == pinball_MachineOrWiringProblem_failed);

  pinball_Text message = pinball_WiringProblem_message(&made.failed);
  EXPECT(is(message, "sling coil isn't wired between a supply and ground"));
  pinball_drop_Text(&message);
  pinball_drop_WiringProblem(&made.failed);
}

static void test_a_name_that_is_not_utf8(void) {
  pinball_Wiring wiring = {.ground = TEXT("\xff")};
  pinball_Heap heap = {0};
  EXPECT(pinball_TRY(&heap, pinball_Machine_new(&wiring)) != pinball_RETURNED);
  pinball_free_heap(&heap);
}

int main(void) {
  pinball_MachineOrWiringProblem made = pinball_Machine_new(&sample_wiring);
  EXPECT(made.kind == pinball_MachineOrWiringProblem_ok);

  test_a_broken_power_wire(&made.ok);
  test_a_bad_description();
  test_a_name_that_is_not_utf8();

  pinball_drop_Machine(&made.ok);
  puts("The C checks passed.");
}
