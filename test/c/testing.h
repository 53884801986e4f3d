// What the C tests share.
#ifndef TESTING_H
#define TESTING_H

#include <stdio.h>
#include <stdlib.h>
#include <string.h>
#include "pinball.h"

#define EXPECT(condition) expect(condition, #condition, __FILE__, __LINE__)

static void expect(bool is_true, const char *condition, const char *file, int line) {
  if (is_true) return;
  fprintf(stderr, "%s:%d: failed: %s\n", file, line, condition);
  exit(1);
}

static inline bool is_same_text(pinball_Text a, pinball_Text b) {
  return a.size == b.size && memcmp(a.data, b.data, a.size) == 0;
}

static pinball_Diagnosis diagnose(const pinball_Machine *machine, pinball_ObservationSlice notes,
                                  pinball_OfferList offers) {
  pinball_DiagnosisOrMistake result =
      pinball_Machine_diagnose(machine, notes, (pinball_OfferSlice){offers.data, offers.size});
  EXPECT(result.kind == pinball_DiagnosisOrMistake_ok);
  return result.ok;
}

static size_t first_symptom(const pinball_Machine *machine, pinball_OfferList offers, pinball_Fault fault) {
  pinball_IntListOrMistake symptoms =
      pinball_Machine_symptoms(machine, &fault, (pinball_OfferSlice){offers.data, offers.size});
  EXPECT(symptoms.kind == pinball_IntListOrMistake_ok && symptoms.ok.size > 0);
  size_t first = (size_t)symptoms.ok.data[0];
  pinball_drop_IntList(&symptoms.ok);
  return first;
}

// Does each suggested test on a machine with this fault, and returns how many it took to find it.
// A last suspect that's left by normal results alone is confirmed by one of its symptoms.
static inline size_t expect_to_find(const pinball_Machine *machine, pinball_OfferList offers,
                                    pinball_Fault fault) {
  pinball_Observation *notes = calloc(offers.size, sizeof *notes);
  EXPECT(notes != NULL);
  size_t count = 0;
  pinball_Diagnosis diagnosis = diagnose(machine, (pinball_ObservationSlice){notes, count}, offers);
  while (diagnosis.next.is_some || diagnosis.verdict == pinball_Verdict_unconfirmed) {
    EXPECT(count < offers.size && (diagnosis.next.is_some || diagnosis.suspects.size == 1));
    size_t next = diagnosis.next.is_some ? (size_t)diagnosis.next.value
                                         : first_symptom(machine, offers, diagnosis.suspects.data[0]);
    pinball_Test test = offers.data[next].test;
    pinball_ReadingOrMistake seen = pinball_Machine_predict(machine, (pinball_FaultOrNone){true, fault}, &test);
    EXPECT(seen.kind == pinball_ReadingOrMistake_ok);
    notes[count++] = (pinball_Observation){.test = test, .reading = seen.ok};
    pinball_drop_Diagnosis(&diagnosis);
    diagnosis = diagnose(machine, (pinball_ObservationSlice){notes, count}, offers);
  }

  EXPECT(diagnosis.verdict == pinball_Verdict_found && diagnosis.suspects.size == 1);
  pinball_Fault found = diagnosis.suspects.data[0];
  EXPECT(found.kind == fault.kind && is_same_text(found.part, fault.part));

  pinball_drop_Diagnosis(&diagnosis);
  for (size_t i = 0; i < count; i++) pinball_drop_Reading(&notes[i].reading);
  free(notes);
  return count;
}

#endif
