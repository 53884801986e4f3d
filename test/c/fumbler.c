// Types random answers, typos, repairs and undos at the workshop program, whose path is its argument.
// It keeps notes of its own, and checks each screen against those.
#include "sample.h"
#include "session.h"

enum { SESSIONS = 1000, MOST_LINES = 20 };

#define PICK(choices) (choices)[(size_t)rand() % (sizeof(choices) / sizeof *(choices))]

// A repair of a part, or with NULL for that, a reading.
typedef struct { const char *part; char test[200]; bool has_failed; } Note;

// What has been accepted and not undone. The first reading may have been assumed.
typedef struct { Note data[MOST_LINES + 1]; size_t size; } Notes;

static Note reading_note(const pinball_Machine *machine, const char *question, const char *answer) {
  int64_t held[4];
  pinball_Test test;
  EXPECT(read_question(question, held, &test));

  // The order of the held switches doesn't matter.
  Note note = {.part = NULL};
  if (test.kind == pinball_Test_hold) {
    uint64_t set = 0;
    for (size_t i = 0; i < test.hold.size; i++) set |= UINT64_C(1) << held[i];
    sprintf(note.test, "%" PRIx64, set);
  } else {
    strcpy(note.test, question);
  }

  pinball_Reading normal = predict(machine, (pinball_FaultOrNone){.is_some = false}, test);
  note.has_failed = strcmp(answer, answer_for(normal).words) != 0;
  pinball_drop_Reading(&normal);
  return note;
}

static const char *any_line(const char *question) {
  static const char *const shown[] = {"none", "none", "11", "12", "21", "22", "31", "32", "21 31", "31 32"};
  static const char *const yes_or_no[] = {"yes", "no"};
  static const char *const repairs[] = {"repaired F1", "repaired J2", "repaired J2-3", "repaired bumper"};
  static const char *const slips[] = {"11.", "111", "None", "", "repaired J9", "yes", "no", "none"};
  int64_t held[4];
  pinball_Test test;
  switch (rand() % (read_question(question, held, &test) ? 6 : 3)) {
    case 0: return "undo";
    case 1: return PICK(repairs);
    case 2: return PICK(slips);
    default: return test.kind == pinball_Test_hold ? PICK(shown) : PICK(yes_or_no);
  }
}

// Until there's a reading, it says nothing and asks about the silent switch. So that's the first one.
static void check_silent_switch(const char *silent, const Notes *notes, const char *said, const char *question) {
  for (size_t i = 0; i < notes->size; i++) {
    if (!notes->data[i].part) return;
  }

  int64_t held[4];
  pinball_Test test;
  EXPECT(strcmp(said, "") == 0 && read_question(question, held, &test));
  EXPECT(test.kind == pinball_Test_hold && test.hold.size == 1 && held[0] == atoll(silent));
}

static bool is_open_complaint(const Notes *notes, size_t at) {
  for (size_t later = at + 1; later < notes->size; later++) {
    if (strcmp(notes->data[later].test, notes->data[at].test) == 0) return false;
  }
  return notes->data[at].has_failed;
}

// The warning comes just before the question, and names the repairs that an open complaint follows.
static void check_warning(const Notes *notes, const char *said) {
  char parts[1000] = "", line[100];
  for (size_t i = 0; i < notes->size; i++) {
    if (!notes->data[i].part) continue;
    sprintf(line, "  %s\n", notes->data[i].part);
    for (size_t later = i + 1; later < notes->size; later++) {
      if (is_open_complaint(notes, later) && !after(parts, line)) strcat(parts, line);
    }
  }

  const char *listed = after(said, WARNING);
  EXPECT(parts[0] ? listed && strcmp(listed, parts) == 0 : !listed);
}

static bool is_unexplained(const Screen *screen) {
  return after(screen->said, "No single fault explains these results.\n");
}

// When nothing explains the results, only `no` gives up the search, and only undo or a repair changes it.
static void check_second_chance(const char *line, bool takes_repairs, const Screen *next) {
  if (strcmp(line, "no") == 0) {
    EXPECT(!next->said[0] && !next->question[0]);
    return;
  }

  bool is_repair = takes_repairs && after(line, "repaired ") && !after(line, "J9");
  bool is_accepted = !after(next->said, "Sorry, ");
  EXPECT(next->question[0] && is_accepted == (is_repair || strcmp(line, "undo") == 0));
}

// The limit and the silent switch may be NULL.
static void fumble(const char *path, const pinball_Machine *machine, const char *limit, const char *silent) {
  Workshop workshop = limit ? start(path, "--faults", limit, silent) : start(path, silent, NULL, NULL);
  Notes notes = {.size = 0};
  if (silent && !HAS_OPTO && (!limit || atoi(limit) == 1)) {
    char unasked[100];
    sprintf(unasked, "Hold %s.", silent);
    notes.data[notes.size++] = reading_note(machine, unasked, "none");
  }

  Screen screen = read_screen(workshop);
  for (int i = 0; i < MOST_LINES && screen.question[0]; i++) {
    const char *line = any_line(screen.question);
    type_line(workshop, line);

    Screen next = read_screen(workshop);
    const char *refusal = after(next.said, "Sorry, "), *part = after(line, "repaired "), *said = next.said;
    if (refusal) said = after(refusal, "\n");
    else if (strcmp(line, "undo") == 0) EXPECT(notes.size-- > 0);
    else if (part) notes.data[notes.size++] = (Note){.part = part};
    else if (!is_unexplained(&screen)) notes.data[notes.size++] = reading_note(machine, screen.question, line);

    if (silent) check_silent_switch(silent, &notes, said, next.question);
    if (is_unexplained(&screen)) check_second_chance(line, limit != NULL, &next);
    EXPECT(is_unexplained(&next) == (after(next.question, "Was an answer wrong?") != NULL));
    if (next.question[0]) check_warning(&notes, said);
    screen = next;
  }

  bool has_verdict = !screen.question[0] || is_unexplained(&screen) || after(screen.question, "What have you");
  EXPECT(finish(workshop) == (has_verdict ? 0 : 1));
}

int main(int argument_count, char **arguments) {
  EXPECT(argument_count == 2);
  pinball_MachineOrWiringProblem made = pinball_Machine_new(&sample_wiring);
  EXPECT(made.kind == pinball_MachineOrWiringProblem_ok);

  static const char *const limits[] = {NULL, "1", "2", "3"};
  static const char *const switches[] = {NULL, "11", "12", "21", "22", "31", "32"};
  for (int i = 0; i < SESSIONS; i++) fumble(arguments[1], &made.ok, PICK(limits), PICK(switches));
  printf("It stood up to %d sessions of fumbling.\n", SESSIONS);
  pinball_drop_Machine(&made.ok);
}
