// Tests the library through its C interface.
#include <pthread.h>
#include <string.h>
#include "sample.h"
#include "testing.h"

static bool is(pinball_Text text, const char *wanted) {
  return text.size == strlen(wanted) && memcmp(text.data, wanted, text.size) == 0;
}

static int predict(const pinball_Machine *machine, pinball_Fault fault, pinball_Test test) {
  pinball_ReadingOrMistake result = pinball_Machine_predict(machine, (pinball_FaultOrNone){true, fault}, &test);
  EXPECT(result.kind == pinball_ReadingOrMistake_ok);
  return result.ok.kind;
}

static void test_a_broken_power_wire(const pinball_Machine *machine) {
  pinball_Fault broken = {TEXT("red, sling to bumper"), pinball_FaultKind_broken_wire};
  pinball_Test sling = {.kind = pinball_Test_energize, .energize = TEXT("sling coil")};
  pinball_Test bumper = {.kind = pinball_Test_energize, .energize = TEXT("bumper coil")};
  EXPECT(predict(machine, broken, sling) == pinball_Reading_yes);
  EXPECT(predict(machine, broken, bumper) == pinball_Reading_no);
}

static void *find_every_fault(void *machine) {
  pinball_FaultList faults = pinball_Machine_faults(machine);
  pinball_OfferList offers = pinball_Machine_usual_tests(machine, &sample_efforts);
  EXPECT(faults.size == 52 && offers.size == 57);
  for (size_t i = 0; i < faults.size; i++) expect_to_find(machine, offers, faults.data[i]);
  pinball_drop_OfferList(&offers);
  pinball_drop_FaultList(&faults);
  return NULL;
}

// The sling coil is dead and 11 is stuck closed, and then the coil is repaired.
static void *follow_a_repair(void *machine) {
  pinball_Test coil = {.kind = pinball_Test_energize, .energize = TEXT("sling coil")};
  pinball_Entry log[] = {
    {pinball_Entry_observed, .observed = {coil, {.kind = pinball_Reading_no}}},
    {pinball_Entry_observed, .observed = {{.kind = pinball_Test_hold}, {pinball_Reading_shows, .shows = LIST(int64_t, 11)}}},
    {pinball_Entry_repaired, .repaired = TEXT("sling coil")},
    {pinball_Entry_observed, .observed = {coil, {.kind = pinball_Reading_yes}}},
  };
  for (int i = 0; i < 100; i++) {
    pinball_ProgressOrMistake result =
        pinball_Machine_follow(machine, (pinball_EntrySlice){log, 4}, (pinball_OfferSlice){NULL, 0}, 3);
    EXPECT(result.kind == pinball_ProgressOrMistake_ok);
    pinball_Progress progress = result.ok;
    EXPECT(progress.verdict == pinball_Verdict_found && progress.fault_count == 2);
    EXPECT(progress.suspects.data[0].size == 1 && is(progress.suspects.data[0].data[0].part, "outhole"));
    EXPECT(progress.open_complaints.size == 1 && progress.open_complaints.data[0] == 1);
    EXPECT(progress.ready_to_repair.size == 1 && is(progress.ready_to_repair.data[0].part, "outhole"));
    pinball_drop_Progress(&progress);
  }
  return NULL;
}

static void test_threads_that_share_a_machine(pinball_Machine *machine, void *work(void *)) {
  pthread_t threads[4];
  for (int i = 0; i < 4; i++) EXPECT(pthread_create(&threads[i], NULL, work, machine) == 0);
  for (int i = 0; i < 4; i++) EXPECT(pthread_join(threads[i], NULL) == 0);
}

static size_t first_suggestion(const pinball_Machine *machine, pinball_OfferList offers) {
  pinball_Diagnosis diagnosis = diagnose(machine, (pinball_ObservationSlice){NULL, 0}, offers);
  EXPECT(diagnosis.next.is_some);
  size_t next = (size_t)diagnosis.next.value;
  pinball_drop_Diagnosis(&diagnosis);
  return next;
}

static void test_changing_an_effort(const pinball_Machine *machine) {
  pinball_OfferList offers = pinball_Machine_usual_tests(machine, &sample_efforts);
  size_t easiest = first_suggestion(machine, offers);
  offers.data[easiest].effort = UINT32_MAX;
  EXPECT(first_suggestion(machine, offers) != easiest);
  pinball_drop_OfferList(&offers);
}

static void test_two_faults_at_once(const pinball_Machine *machine) {
  pinball_Observation notes[] = {
    {{.kind = pinball_Test_energize, .energize = TEXT("sling coil")}, {.kind = pinball_Reading_no}},
    {{.kind = pinball_Test_hold, .hold = LIST(int64_t, 11)}, {.kind = pinball_Reading_shows}},
  };
  pinball_OfferList offers = pinball_Machine_usual_tests(machine, &sample_efforts);
  pinball_Diagnosis diagnosis = diagnose(machine, (pinball_ObservationSlice){notes, 2}, offers);
  EXPECT(diagnosis.verdict == pinball_Verdict_unexplained);
  EXPECT(diagnosis.suspects.size == 0 && !diagnosis.next.is_some);
  pinball_drop_Diagnosis(&diagnosis);
  pinball_drop_OfferList(&offers);
}

static void test_a_bad_description(void) {
  pinball_Wiring wiring = sample_wiring;
  wiring.fuses.size = 0;
  pinball_MachineOrWiringProblem made = pinball_Machine_new(&wiring);
  EXPECT(made.kind == pinball_MachineOrWiringProblem_failed);

  pinball_Text message = pinball_WiringProblem_message(&made.failed);
  EXPECT(is(message, "sling coil isn't wired between a supply and ground"));
  pinball_drop_Text(&message);
  pinball_drop_WiringProblem(&made.failed);
}

static void test_a_name_that_is_not_utf8(void) {
  pinball_Wiring wiring = {.ground = TEXT("\xff")};
  pinball_Heap heap = {0};
  EXPECT(pinball_TRY(&heap, pinball_Machine_new(&wiring)) != pinball_RETURNED);
  pinball_free_heap(&heap);
}

int main(void) {
  pinball_MachineOrWiringProblem made = pinball_Machine_new(&sample_wiring);
  EXPECT(made.kind == pinball_MachineOrWiringProblem_ok);

  test_a_broken_power_wire(&made.ok);
  test_threads_that_share_a_machine(&made.ok, find_every_fault);
  test_threads_that_share_a_machine(&made.ok, follow_a_repair);
  test_changing_an_effort(&made.ok);
  test_two_faults_at_once(&made.ok);
  test_a_bad_description();
  test_a_name_that_is_not_utf8();

  pinball_drop_Machine(&made.ok);
  puts("The C checks passed.");
}
