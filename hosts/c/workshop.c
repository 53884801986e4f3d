// A small workshop program. It asks for one test after another on the sample machine, until no
// test could tell it more. With --faults, it allows several faults, and follows them through their
// repairs. The notes and all of the wording are kept here.
//
// To see how the library is called, read `main`, `run_session`, `diagnose` and `follow`.
#include <errno.h>
#include <inttypes.h>
#include <stdio.h>
#include <stdlib.h>
#include <string.h>
#include "sample.h"

enum { MOST_SUSPECTS_LISTED = 6 };

typedef enum { EXIT_WITH_VERDICT = 0, EXIT_WITHOUT_VERDICT = 1, EXIT_BAD_ARGUMENTS = 2 } ExitCode;

// What the command line asks for.
typedef struct {
  bool follows_repairs;  // Whether --faults was given.
  int64_t limit;         // The most faults that the machine is taken to have.
  bool has_silent;
  int64_t silent;        // The number of a switch that's known not to show when it's held.
} Options;

// All that stays the same through a session.
typedef struct {
  Options options;
  const pinball_Machine *machine;
  pinball_FaultList faults;
  pinball_OfferSlice offers;
  pinball_Test hold_silent;  // It's only used if there's a silent switch.
} Setup;

// The readings and repairs so far. A reading owns its switch numbers, which come from `grow`. Its
// test and a repair's name are borrowed from the setup.
typedef struct { pinball_Entry *data; size_t size; } Notes;

// What the session does next.
typedef struct {
  enum { ASK_FOR_READING, ASK_FOR_REPAIR, ASK_IF_ANSWER_WAS_WRONG, DROP_REFUSED_NOTE, STOP } kind;
  pinball_Test test;  // It's only used to ask for a reading.
} Step;

typedef enum { GO_ON, VERDICT_ACCEPTED, INPUT_ENDED } Reply;

static void *grow(void *items, size_t count, size_t item_size) {
  void *grown = realloc(items, count * item_size);
  if (!grown) abort();
  return grown;
}

static bool is_same_text(pinball_Text a, pinball_Text b) {
  return a.size == b.size && memcmp(a.data, b.data, a.size) == 0;
}

static void add_entry(Notes *notes, pinball_Entry entry) {
  notes->data = grow(notes->data, notes->size + 1, sizeof *notes->data);
  notes->data[notes->size++] = entry;
}

static void add_reading(Notes *notes, pinball_Test test, pinball_Reading reading) {
  add_entry(notes, (pinball_Entry){.kind = pinball_Entry_observed, .observed = {test, reading}});
}

// The name is looked up here, since what's typed may not be UTF-8, as the library needs.
static void add_repair(const Setup *setup, Notes *notes, const char *name) {
  for (size_t i = 0; i < setup->faults.size; i++) {
    pinball_Text part = setup->faults.data[i].part;
    if (!is_same_text(part, (pinball_Text){name, strlen(name), 0})) continue;
    add_entry(notes, (pinball_Entry){.kind = pinball_Entry_repaired, .repaired = part});
    return;
  }
  printf("Sorry, there's no part named %s.\n", name);
}

static void drop_last_note(Notes *notes) {
  pinball_Entry entry = notes->data[--notes->size];
  if (entry.kind != pinball_Entry_observed) return;
  if (entry.observed.reading.kind == pinball_Reading_shows) free(entry.observed.reading.shows.data);
}

static bool has_reading(const Notes *notes) {
  for (size_t i = 0; i < notes->size; i++) {
    if (notes->data[i].kind == pinball_Entry_observed) return true;
  }
  return false;
}

static void print_message(pinball_Text message) {
  printf("Sorry, %.*s.\n", PRINTED(message));
  pinball_drop_Text(&message);
}

// Prints faults that go together on one line.
static void print_suspect(const pinball_Fault *faults, size_t count) {
  static const char *const kinds[] = {
    [pinball_FaultKind_blown_fuse] = "blown",
    [pinball_FaultKind_broken_wire] = "broken",
    [pinball_FaultKind_unplugged] = "unplugged",
    [pinball_FaultKind_bad_pin] = "bad pin",
    [pinball_FaultKind_dead_load] = "dead",
    [pinball_FaultKind_stuck_open] = "stuck open",
    [pinball_FaultKind_stuck_closed] = "stuck closed",
    [pinball_FaultKind_shorted_diode] = "shorted diode",
    [pinball_FaultKind_dead_line] = "dead on the board",
    [pinball_FaultKind_grounded_line] = "shorted to ground",
  };
  if (count == 0) printf("  nothing, since the repairs");
  for (size_t i = 0; i < count; i++) {
    printf("%s%.*s: %s", i == 0 ? "  " : " + ", PRINTED(faults[i].part), kinds[faults[i].kind]);
  }
  puts("");
}

// Returns whether the suspects should be listed next.
static bool print_verdict(pinball_Verdict verdict, size_t suspect_count) {
  static const char *const verdicts[] = {
    [pinball_Verdict_nothing_wrong] = "Every result is normal, and no suspect is left.",
    [pinball_Verdict_unexplained] = "No single fault explains these results.",
    [pinball_Verdict_unconfirmed] = "Every result is normal, but these aren't ruled out:",
    [pinball_Verdict_found] = "One fault explains these results:",
    [pinball_Verdict_tied] = "No test on offer tells these apart:",
    [pinball_Verdict_retest] = "The repairs may have mended it. Retest what failed.",
    [pinball_Verdict_repaired] = "It's repaired. Each test that failed has passed since.",
  };
  if (verdict == pinball_Verdict_keep_testing) {
    printf("%zu suspects.\n", suspect_count);
    return suspect_count <= MOST_SUSPECTS_LISTED;
  }
  puts(verdicts[verdict]);
  return verdict != pinball_Verdict_retest && verdict != pinball_Verdict_repaired;
}

static void print_diagnosis(const pinball_Diagnosis *diagnosis) {
  if (!print_verdict(diagnosis->verdict, diagnosis->suspects.size)) return;
  for (size_t i = 0; i < diagnosis->suspects.size; i++) print_suspect(&diagnosis->suspects.data[i], 1);
}

static void print_progress(const pinball_Progress *progress, int64_t limit) {
  bool has_several = progress->fault_count > 1;
  if (has_several) {
    printf("No single fault explains these results. It takes %d, counting any that you've repaired.\n",
           (int)progress->fault_count);
  }

  bool is_listed = true;
  if (has_several && progress->verdict == pinball_Verdict_found) puts("This is what's left to repair:");
  else is_listed = print_verdict(progress->verdict, progress->suspects.size);
  for (size_t i = 0; is_listed && i < progress->suspects.size; i++) {
    print_suspect(progress->suspects.data[i].data, progress->suspects.data[i].size);
  }

  // On `found`, these faults have just been listed.
  pinball_FaultList ready = progress->ready_to_repair;
  if (ready.size > 0 && progress->verdict != pinball_Verdict_found) {
    puts("Ready to repair:");
    for (size_t i = 0; i < ready.size; i++) print_suspect(&ready.data[i], 1);
  }

  if (progress->verdict == pinball_Verdict_unexplained && limit > 1) {
    printf("Nor do up to %" PRId64 " together.\n", limit);
  }
}

static bool is_first_repair_of_its_part(const Notes *notes, size_t at) {
  if (notes->data[at].kind != pinball_Entry_repaired) return false;
  for (size_t i = 0; i < at; i++) {
    pinball_Entry earlier = notes->data[i];
    if (earlier.kind == pinball_Entry_repaired && is_same_text(earlier.repaired, notes->data[at].repaired)) {
      return false;
    }
  }
  return true;
}

// The library takes each repair to hold, and blames another part if a test fails after one.
static void warn_of_doubtful_repairs(const Notes *notes, pinball_IntList open_complaints) {
  if (open_complaints.size == 0) return;
  size_t latest = (size_t)open_complaints.data[open_complaints.size - 1];
  bool has_warned = false;
  for (size_t i = 0; i < latest; i++) {
    if (!is_first_repair_of_its_part(notes, i)) continue;
    if (!has_warned) puts("A test has failed since these repairs. If one didn't hold, redo it and undo back to it:");
    has_warned = true;
    printf("  %.*s\n", PRINTED(notes->data[i].repaired));
  }
}

// Returns NULL if the machine has no such switch.
static const pinball_Switch *find_switch(int64_t number) {
  pinball_SwitchList switches = sample_wiring.grid.switches;
  for (size_t i = 0; i < switches.size; i++) {
    if (switches.data[i].number == number) return &switches.data[i];
  }
  return NULL;
}

// Tells the restorer of each switch that's closed at rest, and returns whether there are any.
static bool explain_closed_switches(void) {
  pinball_SwitchList switches = sample_wiring.grid.switches;
  bool has_any = false;
  for (size_t i = 0; i < switches.size; i++) {
    if (!switches.data[i].is_closed_at_rest) continue;
    printf("Switch %" PRId64 " (%.*s) is closed at rest, and holding it opens it. List it whenever it shows.\n",
           switches.data[i].number, PRINTED(switches.data[i].name));
    has_any = true;
  }
  return has_any;
}

static void print_test(const pinball_Test *test) {
  switch (test->kind) {
    case pinball_Test_hold:
      printf("Hold%s", test->hold.size ? "" : " nothing");
      for (size_t i = 0; i < test->hold.size; i++) printf(" %" PRId64, test->hold.data[i]);
      for (size_t i = 0; i < test->hold.size; i++) {
        int64_t number = test->hold.data[i];
        if (!find_switch(number)->is_closed_at_rest) continue;
        printf(". %" PRId64 " is closed at rest, so hold it open", number);
      }
      puts(". Which switches show? (numbers, or none)");
      break;
    case pinball_Test_energize:
      printf("Does the %.*s work? (yes or no)\n", PRINTED(test->energize));
      break;
    case pinball_Test_power_at:
      printf("Is there power at %.*s? (yes or no)\n", PRINTED(test->power_at));
      break;
    case pinball_Test_continuity:
      printf("Power off. Is there continuity from %.*s to %.*s? (yes or no)\n",
             PRINTED(test->continuity.item0), PRINTED(test->continuity.item1));
      break;
    case pinball_Test_diode:
      printf("Power off. Does the diode of switch %" PRId64 " block in reverse? (yes or no)\n", test->diode);
      break;
  }
}

// Returns false if the line isn't a reading. The library checks that it suits the test.
static bool parse_reading(const char *line, pinball_Reading *reading) {
  if (strcmp(line, "yes") == 0 || strcmp(line, "no") == 0) {
    *reading = (pinball_Reading){.kind = line[0] == 'y' ? pinball_Reading_yes : pinball_Reading_no};
    return true;
  }

  *reading = (pinball_Reading){.kind = pinball_Reading_shows, .shows = {NULL, 0, 0}};
  if (strcmp(line, "none") == 0) return true;

  pinball_IntList *shown = &reading->shows;
  do {
    char *end;
    errno = 0;
    int64_t number = strtoll(line, &end, 10);
    if (end == line || errno) {
      free(shown->data);
      return false;
    }
    shown->data = grow(shown->data, shown->size + 1, sizeof number);
    shown->data[shown->size++] = number;
    line = end + strspn(end, " ,");
  } while (*line);
  return true;
}

// Changes the notes by what the restorer typed, or says why not.
static Reply take_line(const Setup *setup, Notes *notes, Step step, const char *line) {
  if (step.kind == ASK_IF_ANSWER_WAS_WRONG && strcmp(line, "no") == 0) return VERDICT_ACCEPTED;

  static const char repaired[] = "repaired ";
  bool is_repair = setup->options.follows_repairs && strncmp(line, repaired, strlen(repaired)) == 0;
  pinball_Reading reading;
  if (strcmp(line, "undo") == 0 && notes->size > 0) drop_last_note(notes);
  else if (is_repair) add_repair(setup, notes, line + strlen(repaired));
  else if (step.kind == ASK_FOR_READING && parse_reading(line, &reading)) add_reading(notes, step.test, reading);
  else puts("Sorry, that isn't an answer.");
  return GO_ON;
}

static Reply read_reply(const Setup *setup, Notes *notes, Step step) {
  fflush(stdout);
  char *line = NULL;
  size_t capacity = 0;
  Reply reply = INPUT_ENDED;
  if (getline(&line, &capacity, stdin) >= 0) {
    line[strcspn(line, "\r\n")] = '\0';
    reply = take_line(setup, notes, step, line);
  }
  free(line);
  return reply;
}

// The library only suggests a test that separates two suspects, so those that normal results have
// left are tried by the easiest of their symptoms, if they have any. No offer separates them, so they
// all have the same ones.
static pinball_IntOrNone easiest_symptom(const Setup *setup, const pinball_Fault *suspect) {
  pinball_OfferSlice offers = setup->offers;
  pinball_IntListOrMistake symptoms = pinball_Machine_symptoms(setup->machine, suspect, offers);
  if (symptoms.kind != pinball_IntListOrMistake_ok) abort();  // The search has accepted the offers.

  pinball_IntOrNone easiest = {.is_some = false};
  for (size_t i = 0; i < symptoms.ok.size; i++) {
    int64_t at = symptoms.ok.data[i];
    if (!easiest.is_some || offers.data[at].effort < offers.data[easiest.value].effort) {
      easiest = (pinball_IntOrNone){.is_some = true, .value = at};
    }
  }
  pinball_drop_IntList(&symptoms.ok);
  return easiest;
}

// Says what the library found wrong, and frees the mistake.
static Step refuse(pinball_Mistake *mistake) {
  print_message(pinball_Mistake_message(mistake));
  pinball_drop_Mistake(mistake);
  return (Step){.kind = DROP_REFUSED_NOTE};
}

// `next` is the position of the offer to do next, if any is worth doing.
static Step step_after(const Setup *setup, pinball_Verdict verdict, pinball_IntOrNone next) {
  if (next.is_some) return (Step){ASK_FOR_READING, setup->offers.data[next.value].test};
  if (verdict == pinball_Verdict_unexplained) return (Step){.kind = ASK_IF_ANSWER_WAS_WRONG};

  bool has_fault = verdict == pinball_Verdict_found || verdict == pinball_Verdict_tied;
  return (Step){.kind = has_fault && setup->options.follows_repairs ? ASK_FOR_REPAIR : STOP};
}

// Prints what the search for a single fault makes of the notes, which have no repairs.
static Step diagnose(const Setup *setup, const Notes *notes) {
  pinball_Observation *seen = grow(NULL, notes->size + 1, sizeof *seen);
  for (size_t i = 0; i < notes->size; i++) seen[i] = notes->data[i].observed;
  pinball_DiagnosisOrMistake result =
      pinball_Machine_diagnose(setup->machine, (pinball_ObservationSlice){seen, notes->size}, setup->offers);
  free(seen);
  if (result.kind == pinball_DiagnosisOrMistake_failed) return refuse(&result.failed);

  pinball_Diagnosis *diagnosis = &result.ok;
  print_diagnosis(diagnosis);

  pinball_IntOrNone next = diagnosis->next;
  if (diagnosis->verdict == pinball_Verdict_unconfirmed) {
    next = easiest_symptom(setup, &diagnosis->suspects.data[0]);
  }
  Step step = step_after(setup, diagnosis->verdict, next);
  pinball_drop_Diagnosis(diagnosis);
  return step;
}

// Prints what the search for several faults makes of the notes.
static Step follow(const Setup *setup, const Notes *notes) {
  pinball_EntrySlice log = {notes->data, notes->size};
  pinball_ProgressOrMistake result =
      pinball_Machine_follow(setup->machine, log, setup->offers, setup->options.limit);
  if (result.kind == pinball_ProgressOrMistake_failed) return refuse(&result.failed);

  pinball_Progress *progress = &result.ok;
  print_progress(progress, setup->options.limit);
  warn_of_doubtful_repairs(notes, progress->open_complaints);

  // While every result is normal, each suspect is a single fault.
  pinball_IntOrNone next = progress->next;
  if (progress->verdict == pinball_Verdict_unconfirmed) {
    next = easiest_symptom(setup, &progress->suspects.data[0].data[0]);
  }
  Step step = progress->verdict == pinball_Verdict_retest
      ? (Step){ASK_FOR_READING, notes->data[progress->open_complaints.data[0]].observed.test}
      : step_after(setup, progress->verdict, next);
  pinball_drop_Progress(progress);
  return step;
}

// Prints how the search stands, once it can begin.
static Step next_step(const Setup *setup, const Notes *notes) {
  // A verdict without the silent switch's reading would pass over what the restorer came with. This
  // is checked at every step, since an answer may be refused or undone.
  if (setup->options.has_silent && !has_reading(notes)) return (Step){ASK_FOR_READING, setup->hold_silent};

  return setup->options.follows_repairs ? follow(setup, notes) : diagnose(setup, notes);
}

static ExitCode run_session(const Setup *setup, Notes *notes) {
  for (;;) {
    Step step = next_step(setup, notes);
    switch (step.kind) {
      case ASK_FOR_READING: print_test(&step.test); break;
      case ASK_FOR_REPAIR: puts("What have you repaired? (repaired PART, or undo)"); break;
      case ASK_IF_ANSWER_WAS_WRONG: puts("Was an answer wrong? (undo, or no)"); break;
      case STOP: return EXIT_WITH_VERDICT;
      case DROP_REFUSED_NOTE:
        // The earlier notes have been accepted already. With no notes, it's an offer that was refused.
        if (notes->size == 0) return EXIT_WITHOUT_VERDICT;
        drop_last_note(notes);
        continue;
    }

    switch (read_reply(setup, notes, step)) {
      case GO_ON: break;
      case VERDICT_ACCEPTED: return EXIT_WITH_VERDICT;
      case INPUT_ENDED: return step.kind == ASK_FOR_READING ? EXIT_WITHOUT_VERDICT : EXIT_WITH_VERDICT;
    }
  }
}

// Tells the restorer how to answer, and returns the notes that need no question.
static Notes begin_session(const Setup *setup) {
  // The library's tests take it for granted, and would otherwise blame a sound part.
  puts("Take the balls out first.");
  bool has_closed_switches = explain_closed_switches();
  if (setup->options.follows_repairs) {
    puts("At any question, you can type undo, or repaired and the name of a part.");
  }

  // Nothing shows while the silent switch is held, unless others are closed at rest or by a second
  // fault. Where they may be, the restorer has to say which show.
  Notes notes = {0};
  if (setup->options.has_silent && !has_closed_switches && setup->options.limit == 1) {
    add_reading(&notes, setup->hold_silent, (pinball_Reading){.kind = pinball_Reading_shows});
  }
  return notes;
}

static bool parse_options(int argument_count, char **arguments, Options *options) {
  for (int i = 1; i < argument_count; i++) {
    char *end;
    if (strcmp(arguments[i], "--faults") == 0 && !options->follows_repairs && i + 1 < argument_count) {
      options->follows_repairs = true;
      options->limit = strtoll(arguments[++i], &end, 10);
      if (options->limit < 1 || options->limit > 3) return false;
    } else if (!options->has_silent) {
      options->has_silent = true;
      options->silent = strtoll(arguments[i], &end, 10);
    } else {
      return false;
    }
    if (*end) return false;
  }
  return true;
}

int main(int argument_count, char **arguments) {
  Options options = {.limit = 1};
  if (!parse_options(argument_count, arguments, &options)) {
    fputs("usage: workshop [--faults 1|2|3] [SILENT_SWITCH]\n", stderr);
    return EXIT_BAD_ARGUMENTS;
  }
  if (options.has_silent && !find_switch(options.silent)) {
    fprintf(stderr, "Sorry, there's no switch %" PRId64 ".\n", options.silent);
    return EXIT_BAD_ARGUMENTS;
  }

  pinball_MachineOrWiringProblem made = pinball_Machine_new(&sample_wiring);
  if (made.kind == pinball_MachineOrWiringProblem_failed) {
    print_message(pinball_WiringProblem_message(&made.failed));
    pinball_drop_WiringProblem(&made.failed);
    return EXIT_WITHOUT_VERDICT;
  }

  pinball_FaultList faults = pinball_Machine_faults(&made.ok);
  pinball_OfferList offers = pinball_Machine_usual_tests(&made.ok, &sample_efforts);
  Setup setup = {
    .options = options,
    .machine = &made.ok,
    .faults = faults,
    .offers = {offers.data, offers.size},
    .hold_silent = {.kind = pinball_Test_hold, .hold = {&options.silent, 1, 0}},
  };

  Notes notes = begin_session(&setup);
  ExitCode code = run_session(&setup, &notes);

  while (notes.size > 0) drop_last_note(&notes);
  free(notes.data);
  pinball_drop_OfferList(&offers);
  pinball_drop_FaultList(&faults);
  pinball_drop_Machine(&made.ok);
  return code;
}
