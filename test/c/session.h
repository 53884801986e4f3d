// Runs the workshop program for a test, and reads its questions.
#ifndef SESSION_H
#define SESSION_H

#include <inttypes.h>
#include <sys/wait.h>
#include <unistd.h>
#include "testing.h"

#define WARNING "A test has failed since these repairs. If one didn't hold, redo it and undo back to it:\n"

typedef struct { pid_t id; FILE *screen, *keyboard; } Workshop;

// The arguments end at the first that's NULL.
static Workshop start(const char *path, const char *first, const char *second, const char *third) {
  int screen[2], keyboard[2];
  EXPECT(pipe(screen) == 0 && pipe(keyboard) == 0);
  pid_t id = fork();
  EXPECT(id >= 0);
  if (id == 0) {
    dup2(keyboard[0], STDIN_FILENO);
    dup2(screen[1], STDOUT_FILENO);
    close(keyboard[1]);
    close(screen[0]);
    execl(path, path, first, second, third, (char *)NULL);
    _exit(127);
  }
  close(keyboard[0]);
  close(screen[1]);
  return (Workshop){id, fdopen(screen[0], "r"), fdopen(keyboard[1], "w")};
}

static void type_line(Workshop workshop, const char *line) {
  fprintf(workshop.keyboard, "%s\n", line);
  fflush(workshop.keyboard);
}

// Ends the input, and returns the exit code.
static int finish(Workshop workshop) {
  fclose(workshop.screen);
  fclose(workshop.keyboard);
  int status;
  EXPECT(waitpid(workshop.id, &status, 0) == workshop.id && WIFEXITED(status));
  return WEXITSTATUS(status);
}

static pinball_Text text_up_to(const char *line, const char *words) {
  const char *end = strstr(line, words);
  EXPECT(end != NULL);
  return (pinball_Text){line, (size_t)(end - line), 0};
}

static const char *after(const char *line, const char *words) {
  const char *found = strstr(line, words);
  return found ? found + strlen(words) : NULL;
}

// All that's printed before a question, and then the question, which is empty if it has exited.
typedef struct { char said[4000], question[200]; } Screen;

static Screen read_screen(Workshop workshop) {
  Screen screen = {"", ""};
  char line[sizeof screen.question];
  while (!screen.question[0] && fgets(line, sizeof line, workshop.screen)) {
    EXPECT(strlen(screen.said) + strlen(line) < sizeof screen.said);
    if (after(line, "? (")) strcpy(screen.question, line);
    else strcat(screen.said, line);
  }
  return screen;
}

// Returns false if the line doesn't ask for a test. The test borrows from the line, and from `held`.
static bool read_question(const char *line, int64_t held[static 4], pinball_Test *test) {
  const char *rest;
  if ((rest = after(line, "Hold "))) {
    int count = sscanf(rest, "%" SCNd64 " %" SCNd64 " %" SCNd64 " %" SCNd64,
                       &held[0], &held[1], &held[2], &held[3]);
    *test = (pinball_Test){.kind = pinball_Test_hold, .hold = {held, (size_t)count, 0}};
  } else if ((rest = after(line, "diode of switch "))) {
    *test = (pinball_Test){.kind = pinball_Test_diode, .diode = atoll(rest)};
  } else if ((rest = after(line, "Does the "))) {
    *test = (pinball_Test){.kind = pinball_Test_energize, .energize = text_up_to(rest, " work?")};
  } else if ((rest = after(line, "power at "))) {
    *test = (pinball_Test){.kind = pinball_Test_power_at, .power_at = text_up_to(rest, "?")};
  } else if ((rest = after(line, "continuity from "))) {
    pinball_Text from = text_up_to(rest, " to "), to = text_up_to(after(rest, " to "), "?");
    *test = (pinball_Test){.kind = pinball_Test_continuity, .continuity = {from, to}};
  }
  return rest != NULL;
}

static pinball_Reading predict(const pinball_Machine *machine, pinball_FaultOrNone fault, pinball_Test test) {
  pinball_ReadingOrMistake seen = pinball_Machine_predict(machine, fault, &test);
  EXPECT(seen.kind == pinball_ReadingOrMistake_ok);
  return seen.ok;
}

typedef struct { char words[100]; } Answer;

// Returns what a restorer would type for a reading.
static Answer answer_for(pinball_Reading reading) {
  if (reading.kind == pinball_Reading_yes) return (Answer){"yes"};
  if (reading.kind == pinball_Reading_no) return (Answer){"no"};

  Answer answer = {"none"};
  char *end = answer.words;
  for (size_t i = 0; i < reading.shows.size; i++) {
    end += sprintf(end, "%s%" PRId64, i == 0 ? "" : " ", reading.shows.data[i]);
  }
  return answer;
}

#endif
