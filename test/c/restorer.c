// Plays a restorer at the workshop program, whose path is its argument. Whatever is wrong with the
// sample machine, true answers have to end in that fault, and for a sound one in no suspect.
// With --faults 2, true answers and the repairs that it calls for have to see it through any two.
// If a repair doesn't hold, no other may be called for without a warning that names it.
#include "sample.h"
#include "session.h"

// More than any search of the sample needs, so that one that goes in circles fails.
enum { MOST_QUESTIONS = 100 };

typedef struct {
  Workshop workshop;
  const pinball_Machine *machine;
  pinball_Fault faults[2];  // What's really wrong with the machine now.
  size_t fault_count;
  const char *due_warning;  // What any call for a repair has to come with, or NULL.
  int question_count;
} Restorer;

// Answers each test truly. Returns the first screen that asks for something else, or that ends the session.
static Screen do_tests(Restorer *restorer) {
  for (;;) {
    Screen screen = read_screen(restorer->workshop);
    if (screen.question[0]) EXPECT(++restorer->question_count <= MOST_QUESTIONS);
    bool calls_for_repair = after(screen.question, "What have you") || after(screen.said, "Ready to repair");
    if (calls_for_repair && restorer->due_warning) EXPECT(after(screen.said, restorer->due_warning));

    int64_t held[4];
    pinball_Test test;
    if (!read_question(screen.question, held, &test)) return screen;

    pinball_FaultSlice faults = {restorer->faults, restorer->fault_count};
    pinball_ReadingOrMistake seen = pinball_Machine_predict_together(restorer->machine, faults, &test);
    EXPECT(seen.kind == pinball_ReadingOrMistake_ok);
    type_line(restorer->workshop, answer_for(seen.ok).words);
    pinball_drop_Reading(&seen.ok);
  }
}

static void type_repair(Workshop workshop, pinball_Text part) {
  char line[200];
  snprintf(line, sizeof line, "repaired %.*s", PRINTED(part));
  type_line(workshop, line);
}

static void write_right_ending(char *ending, size_t size, pinball_FaultOrNone fault) {
  static const char *const kinds[] = {
    [pinball_FaultKind_blown_fuse] = "blown",
    [pinball_FaultKind_broken_wire] = "broken",
    [pinball_FaultKind_unplugged] = "unplugged",
    [pinball_FaultKind_bad_pin] = "bad pin",
    [pinball_FaultKind_dead_load] = "dead",
    [pinball_FaultKind_stuck_open] = "stuck open",
    [pinball_FaultKind_stuck_closed] = "stuck closed",
    [pinball_FaultKind_shorted_diode] = "shorted diode",
    [pinball_FaultKind_dead_line] = "dead on the board",
    [pinball_FaultKind_grounded_line] = "shorted to ground",
  };
  if (!fault.is_some) snprintf(ending, size, "Every result is normal, and no suspect is left.\n");
  else snprintf(ending, size, "One fault explains these results:\n  %.*s: %s\n",
                PRINTED(fault.value.part), kinds[fault.value.kind]);
}

// Answers every question, and returns whether what's printed after the last is right.
static bool ends_right(const char *path, const char *argument, const pinball_Machine *machine,
                       pinball_FaultOrNone fault) {
  Restorer restorer = {start(path, argument, NULL, NULL), machine, {fault.value}, .fault_count = fault.is_some};
  Screen last = do_tests(&restorer);
  EXPECT(!last.question[0] && finish(restorer.workshop) == 0);

  char right_ending[200];
  write_right_ending(right_ending, sizeof right_ending, fault);
  if (strcmp(last.said, right_ending) == 0) return true;
  fprintf(stderr, "The workshop should end with\n%sbut ends with\n%s\n", right_ending, last.said);
  return false;
}

static bool has(pinball_IntList numbers, int64_t number) {
  for (size_t i = 0; i < numbers.size; i++) {
    if (numbers.data[i] == number) return true;
  }
  return false;
}

// Searches from scratch, and from each switch that doesn't show when it's held.
static bool always_ends_right(const char *path, const pinball_Machine *machine, pinball_FaultOrNone fault) {
  bool is_right = ends_right(path, NULL, machine, fault);
  for (size_t i = 0; i < sample_wiring.grid.switches.size; i++) {
    int64_t number = sample_wiring.grid.switches.data[i].number;
    pinball_Reading seen = predict(machine, fault, (pinball_Test){.kind = pinball_Test_hold, .hold = {&number, 1, 0}});
    char argument[24];
    snprintf(argument, sizeof argument, "%" PRId64, number);
    if (!has(seen.shows, number)) is_right &= ends_right(path, argument, machine, fault);
    pinball_drop_Reading(&seen);
  }
  return is_right;
}

// Removes a part's faults, and returns how many are left. Each pin is named after its connector.
static size_t repair(pinball_Text part, pinball_Fault *faults, size_t count) {
  size_t left = 0;
  for (size_t i = 0; i < count; i++) {
    pinball_Text mended = faults[i].part;
    if (faults[i].kind == pinball_FaultKind_bad_pin && part.size == strlen("J1")) mended.size = part.size;
    if (!is_same_text(mended, part)) faults[left++] = faults[i];
  }
  return left;
}

// Returns what's said from the start of the last line that has these words. There has to be one.
static const char *last_line_with(const char *said, const char *words) {
  const char *last = NULL;
  for (const char *line = said; line && after(line, words); line = after(line, "\n")) last = line;
  EXPECT(last != NULL);
  return last;
}

// Answers every question, and repairs the first part on the last line of faults whenever it's asked to.
// Returns how many repairs that took. A fault that no question has shown may be left at the end.
static int follow_pair(const char *path, const pinball_Machine *machine, pinball_Fault a, pinball_Fault b) {
  Restorer restorer = {start(path, "--faults", "2", NULL), machine, {a, b}, .fault_count = 2};
  int repair_count = 0;
  Screen screen = do_tests(&restorer);
  while (after(screen.question, "What have you repaired?")) {
    pinball_Text part = text_up_to(after(last_line_with(screen.said, ": "), "  "), ":");
    restorer.fault_count = repair(part, restorer.faults, restorer.fault_count);
    type_repair(restorer.workshop, part);
    repair_count++;
    screen = do_tests(&restorer);
  }

  EXPECT(!screen.question[0] && finish(restorer.workshop) == 0);
  const char *last_line = last_line_with(screen.said, "\n");
  if (after(last_line, "It's repaired.")) EXPECT(restorer.fault_count < 2);
  else EXPECT(after(last_line, "Every result is normal, and no suspect is left.") && repair_count == 0);
  return repair_count;
}

static void follow_every_pair(const char *path, const pinball_Machine *machine, pinball_FaultList faults) {
  int pair_count = 0, repair_count = 0;
  for (size_t i = 0; i < faults.size; i++) {
    for (size_t j = 0; j < i; j++) {
      pinball_Fault a = faults.data[j], b = faults.data[i];
      if (is_same_text(a.part, b.part) && a.kind == pinball_FaultKind_stuck_open &&
          b.kind == pinball_FaultKind_stuck_closed) continue;
      repair_count += follow_pair(path, machine, a, b);
      pair_count++;
    }
  }
  printf("It followed all %d pairs of faults, through %d repairs.\n", pair_count, repair_count);
}

// Says that the fault is repaired once it's been found, but goes on answering as if it weren't.
static void botch_repair(const char *path, const pinball_Machine *machine, pinball_Fault fault) {
  Restorer restorer = {start(path, "--faults", "3", NULL), machine, {fault}, .fault_count = 1};
  Screen found = do_tests(&restorer);
  EXPECT(after(found.question, "What have you repaired?"));
  type_repair(restorer.workshop, fault.part);

  char warning[200];
  snprintf(warning, sizeof warning, WARNING "  %.*s\n", PRINTED(fault.part));
  restorer.due_warning = warning;
  do_tests(&restorer);
  EXPECT(finish(restorer.workshop) == 0);
}

int main(int argument_count, char **arguments) {
  EXPECT(argument_count == 2);
  pinball_MachineOrWiringProblem made = pinball_Machine_new(&sample_wiring);
  EXPECT(made.kind == pinball_MachineOrWiringProblem_ok);
  pinball_FaultList faults = pinball_Machine_faults(&made.ok);

  bool is_right = always_ends_right(arguments[1], &made.ok, (pinball_FaultOrNone){.is_some = false});
  for (size_t i = 0; i < faults.size; i++) {
    is_right &= always_ends_right(arguments[1], &made.ok, (pinball_FaultOrNone){true, faults.data[i]});
  }
  EXPECT(is_right);

  printf("The workshop found all %zu faults, and passed the sound machine.\n", faults.size);
  follow_every_pair(arguments[1], &made.ok, faults);
  for (size_t i = 0; i < faults.size; i++) botch_repair(arguments[1], &made.ok, faults.data[i]);
  pinball_drop_FaultList(&faults);
  pinball_drop_Machine(&made.ok);
}
