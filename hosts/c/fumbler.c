// Types random answers, typos, repairs and undos at the workshop program, whose path is its argument.
// It keeps notes of its own, and checks each screen against those.
#include "sample.h"
#include "session.h"

enum { SESSIONS = 1000, MOST_LINES = 20 };

#define PICK(choices) (choices)[(size_t)rand() % (sizeof(choices) / sizeof *(choices))]

// All that's printed before a question, and then the question, which is empty if it has exited.
typedef struct { char said[4000], question[200]; } Screen;

// The lines that have been accepted and not undone. One more may have been assumed.
typedef struct { const char *lines[MOST_LINES + 1]; size_t size; } Notes;

static Screen read_screen(Workshop workshop) {
  Screen screen = {"", ""};
  char line[sizeof screen.question];
  while (!screen.question[0] && fgets(line, sizeof line, workshop.screen)) {
    EXPECT(strlen(screen.said) + strlen(line) < sizeof screen.said);
    if (after(line, "? (")) strcpy(screen.question, line);
    else strcat(screen.said, line);
  }
  return screen;
}

static const char *any_line(const char *question) {
  static const char *const shown[] = {"none", "none", "11", "12", "21", "22", "31", "32", "21 31", "31 32"};
  static const char *const yes_or_no[] = {"yes", "no"};
  static const char *const repairs[] = {"repaired F1", "repaired J2", "repaired J2-3", "repaired bumper"};
  static const char *const slips[] = {"11.", "111", "None", "", "repaired J9", "yes", "no", "none"};
  int64_t held[4];
  pinball_Test test;
  switch (rand() % (read_question(question, held, &test) ? 6 : 3)) {
    case 0: return "undo";
    case 1: return PICK(repairs);
    case 2: return PICK(slips);
    default: return test.kind == pinball_Test_hold ? PICK(shown) : PICK(yes_or_no);
  }
}

// Until there's a reading, it says nothing and asks about the silent switch. So that's the first one.
static void check_silent_switch(const char *silent, const Notes *notes, const char *said, const char *question) {
  for (size_t i = 0; i < notes->size; i++) {
    if (!after(notes->lines[i], "repaired ")) return;
  }

  int64_t held[4];
  pinball_Test test;
  EXPECT(strcmp(said, "") == 0 && read_question(question, held, &test));
  EXPECT(test.kind == pinball_Test_hold && test.hold.size == 1 && held[0] == atoll(silent));
}

// The limit and the silent switch may be NULL.
static void fumble(const char *path, const char *limit, const char *silent) {
  Workshop workshop = limit ? start(path, "--faults", limit, silent) : start(path, silent, NULL, NULL);
  Notes notes = {.size = 0};
  if (silent && !HAS_OPTO && (!limit || atoi(limit) == 1)) notes.lines[notes.size++] = "none";

  Screen screen = read_screen(workshop);
  for (int i = 0; i < MOST_LINES && screen.question[0]; i++) {
    const char *line = any_line(screen.question);
    fprintf(workshop.keyboard, "%s\n", line);
    fflush(workshop.keyboard);

    screen = read_screen(workshop);
    const char *refusal = after(screen.said, "Sorry, ");
    const char *said = refusal ? after(refusal, "\n") : screen.said;
    if (!refusal && strcmp(line, "undo") == 0) EXPECT(notes.size-- > 0);
    else if (!refusal) notes.lines[notes.size++] = line;

    if (silent) check_silent_switch(silent, &notes, said, screen.question);
  }
  finish(workshop);
}

int main(int argument_count, char **arguments) {
  EXPECT(argument_count == 2);
  static const char *const limits[] = {NULL, "1", "2", "3"};
  static const char *const switches[] = {NULL, "11", "12", "21", "22", "31", "32"};
  for (int i = 0; i < SESSIONS; i++) fumble(arguments[1], PICK(limits), PICK(switches));
  printf("It stood up to %d sessions of fumbling.\n", SESSIONS);
}
