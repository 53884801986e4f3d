// A small workshop program. It asks for one test after another on the sample machine, until no
// test could tell it more. The notes and all of the wording are kept here.
#include <errno.h>
#include <inttypes.h>
#include <stdio.h>
#include <stdlib.h>
#include <string.h>
#include "sample.h"

enum { MOST_SUSPECTS_LISTED = 6 };

// Each note's test is borrowed from the offers, and its switch numbers come from `grow`.
typedef struct { pinball_Observation *data; size_t size; } Notes;

static void *grow(void *items, size_t count, size_t item_size) {
  void *grown = realloc(items, count * item_size);
  if (!grown) abort();
  return grown;
}

static void add_note(Notes *notes, pinball_Test test, pinball_Reading reading) {
  notes->data = grow(notes->data, notes->size + 1, sizeof *notes->data);
  notes->data[notes->size++] = (pinball_Observation){.test = test, .reading = reading};
}

static void drop_last_note(Notes *notes) {
  pinball_Reading reading = notes->data[--notes->size].reading;
  if (reading.kind == pinball_Reading_shows) free(reading.shows.data);
}

static void print_message(pinball_Text message) {
  printf("Sorry, %.*s.\n", PRINTED(message));
  pinball_drop_Text(&message);
}

static void print_suspects(pinball_FaultList suspects) {
  static const char *const kinds[] = {
    [pinball_FaultKind_blown_fuse] = "blown",
    [pinball_FaultKind_broken_wire] = "broken",
    [pinball_FaultKind_unplugged] = "unplugged",
    [pinball_FaultKind_bad_pin] = "bad pin",
    [pinball_FaultKind_dead_load] = "dead",
    [pinball_FaultKind_stuck_open] = "stuck open",
    [pinball_FaultKind_stuck_closed] = "stuck closed",
    [pinball_FaultKind_shorted_diode] = "shorted diode",
    [pinball_FaultKind_dead_line] = "dead on the board",
    [pinball_FaultKind_grounded_line] = "shorted to ground",
  };
  for (size_t i = 0; i < suspects.size; i++) {
    printf("  %.*s: %s\n", PRINTED(suspects.data[i].part), kinds[suspects.data[i].kind]);
  }
}

static void print_diagnosis(const pinball_Diagnosis *diagnosis) {
  static const char *const verdicts[] = {
    [pinball_Verdict_nothing_wrong] = "Every result is normal, and no suspect is left.",
    [pinball_Verdict_unexplained] = "No single fault explains these results.",
    [pinball_Verdict_unconfirmed] = "Every result is normal, but these aren't ruled out:",
    [pinball_Verdict_found] = "One fault explains these results:",
    [pinball_Verdict_tied] = "No test on offer tells these apart:",
  };
  bool has_verdict = diagnosis->verdict != pinball_Verdict_keep_testing;
  if (has_verdict) puts(verdicts[diagnosis->verdict]);
  else printf("%zu suspects.\n", diagnosis->suspects.size);
  if (has_verdict || diagnosis->suspects.size <= MOST_SUSPECTS_LISTED) print_suspects(diagnosis->suspects);
}

static bool is_closed_at_rest(int64_t number) {
  pinball_SwitchList switches = sample_wiring.grid.switches;
  for (size_t i = 0; i < switches.size; i++) {
    if (switches.data[i].number == number) return switches.data[i].is_closed_at_rest;
  }
  return false;
}

// Tells the restorer of each switch that's closed at rest, and returns whether there are any.
static bool explain_closed_switches(void) {
  pinball_SwitchList switches = sample_wiring.grid.switches;
  bool has_any = false;
  for (size_t i = 0; i < switches.size; i++) {
    if (!switches.data[i].is_closed_at_rest) continue;
    printf("Switch %" PRId64 " (%.*s) is closed at rest, and holding it opens it. List it whenever it shows.\n",
           switches.data[i].number, PRINTED(switches.data[i].name));
    has_any = true;
  }
  return has_any;
}

static void print_question(const pinball_Test *test) {
  switch (test->kind) {
    case pinball_Test_hold:
      printf("Hold%s", test->hold.size ? "" : " nothing");
      for (size_t i = 0; i < test->hold.size; i++) printf(" %" PRId64, test->hold.data[i]);
      for (size_t i = 0; i < test->hold.size; i++) {
        int64_t number = test->hold.data[i];
        if (is_closed_at_rest(number)) printf(". %" PRId64 " is closed at rest, so hold it open", number);
      }
      puts(". Which switches show? (numbers, or none)");
      break;
    case pinball_Test_energize:
      printf("Does the %.*s work? (yes or no)\n", PRINTED(test->energize));
      break;
    case pinball_Test_power_at:
      printf("Is there power at %.*s? (yes or no)\n", PRINTED(test->power_at));
      break;
    case pinball_Test_continuity:
      printf("Power off. Is there continuity from %.*s to %.*s? (yes or no)\n",
             PRINTED(test->continuity.item0), PRINTED(test->continuity.item1));
      break;
    case pinball_Test_diode:
      printf("Power off. Does the diode of switch %" PRId64 " block in reverse? (yes or no)\n", test->diode);
      break;
  }
  fflush(stdout);
}

// Returns false if the line isn't a reading. The library checks that it suits the test.
static bool parse_reading(const char *line, pinball_Reading *reading) {
  if (strcmp(line, "yes") == 0 || strcmp(line, "no") == 0) {
    *reading = (pinball_Reading){.kind = line[0] == 'y' ? pinball_Reading_yes : pinball_Reading_no};
    return true;
  }

  *reading = (pinball_Reading){.kind = pinball_Reading_shows, .shows = {NULL, 0, 0}};
  if (strcmp(line, "none") == 0) return true;

  pinball_IntList *shown = &reading->shows;
  do {
    char *end;
    errno = 0;
    int64_t number = strtoll(line, &end, 10);
    if (end == line || errno) {
      free(shown->data);
      return false;
    }
    shown->data = grow(shown->data, shown->size + 1, sizeof number);
    shown->data[shown->size++] = number;
    line = end + strspn(end, " ,");
  } while (*line);
  return true;
}

// Asks for a test, and changes the notes by the answer. Returns false at the end of the input.
static bool ask(const pinball_Test *test, Notes *notes) {
  print_question(test);
  char *line = NULL;
  size_t capacity = 0;
  bool has_answer = getline(&line, &capacity, stdin) >= 0;
  if (has_answer) {
    line[strcspn(line, "\r\n")] = '\0';
    pinball_Reading reading;
    if (strcmp(line, "undo") == 0 && notes->size > 0) drop_last_note(notes);
    else if (parse_reading(line, &reading)) add_note(notes, *test, reading);
    else puts("Sorry, that isn't an answer.");
  }
  free(line);
  return has_answer;
}

// Returns the position of the offer to do next, if any is worth doing. The library only suggests a
// test that separates two suspects, so those that normal results have left are tried by the easiest
// of their symptoms. No offer separates them, so they all have the same ones.
static pinball_IntOrNone next_offer(const pinball_Machine *machine, pinball_OfferSlice offers,
                                    const pinball_Diagnosis *diagnosis) {
  if (diagnosis->verdict != pinball_Verdict_unconfirmed) return diagnosis->next;

  pinball_IntListOrMistake symptoms = pinball_Machine_symptoms(machine, &diagnosis->suspects.data[0], offers);
  if (symptoms.kind != pinball_IntListOrMistake_ok) abort();  // `diagnose` has accepted the offers.

  pinball_IntOrNone easiest = {.is_some = false};
  for (size_t i = 0; i < symptoms.ok.size; i++) {
    int64_t at = symptoms.ok.data[i];
    if (!easiest.is_some || offers.data[at].effort < offers.data[easiest.value].effort) {
      easiest = (pinball_IntOrNone){.is_some = true, .value = at};
    }
  }
  pinball_drop_IntList(&symptoms.ok);
  return easiest;
}

// Returns whether it reached a verdict.
static bool search(const pinball_Machine *machine, pinball_OfferSlice offers, Notes *notes) {
  for (;;) {
    pinball_ObservationSlice observations = {notes->data, notes->size};
    pinball_DiagnosisOrMistake result = pinball_Machine_diagnose(machine, observations, offers);
    if (result.kind == pinball_DiagnosisOrMistake_failed) {
      print_message(pinball_Mistake_message(&result.failed));
      pinball_drop_Mistake(&result.failed);
      if (notes->size == 0) return false;
      drop_last_note(notes);  // The earlier ones have been accepted already.
      continue;
    }

    print_diagnosis(&result.ok);
    pinball_IntOrNone next = next_offer(machine, offers, &result.ok);
    pinball_drop_Diagnosis(&result.ok);
    if (!next.is_some) return true;
    if (!ask(&offers.data[next.value].test, notes)) return false;
  }
}

// An argument is the number of a switch that's known not to show when it's held.
int main(int argument_count, char **arguments) {
  int64_t silent = 0;
  char *end = "";
  if (argument_count == 2) silent = strtoll(arguments[1], &end, 10);
  if (argument_count > 2 || *end) {
    fputs("usage: workshop [SILENT_SWITCH]\n", stderr);
    return 2;
  }

  pinball_MachineOrWiringProblem made = pinball_Machine_new(&sample_wiring);
  if (made.kind == pinball_MachineOrWiringProblem_failed) {
    print_message(pinball_WiringProblem_message(&made.failed));
    pinball_drop_WiringProblem(&made.failed);
    return 1;
  }

  // The library's tests take it for granted, and would otherwise blame a sound part.
  puts("Take the balls out first.");
  bool has_closed_switches = explain_closed_switches();

  Notes notes = {0};
  bool has_input = true;
  if (argument_count == 2) {
    // Switches that are closed at rest may show all the same, so the restorer has to say which do.
    pinball_Test test = {.kind = pinball_Test_hold, .hold = {&silent, 1, 0}};
    if (has_closed_switches) has_input = ask(&test, &notes);
    else add_note(&notes, test, (pinball_Reading){.kind = pinball_Reading_shows, .shows = {NULL, 0, 0}});
  }

  pinball_OfferList offers = pinball_Machine_usual_tests(&made.ok, &sample_efforts);
  bool has_verdict = has_input && search(&made.ok, (pinball_OfferSlice){offers.data, offers.size}, &notes);

  while (notes.size > 0) drop_last_note(&notes);
  free(notes.data);
  pinball_drop_OfferList(&offers);
  pinball_drop_Machine(&made.ok);
  return has_verdict ? 0 : 1;
}
