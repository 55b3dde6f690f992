// A small logger, with standard input in place of the serial port and the buttons. Each line of
// input is a reading, or the name of a button. Rows go to standard output as CSV, each as soon as its
// pass ends, and messages for the walker go to standard error.
#include <ctype.h>
#include <errno.h>
#include <inttypes.h>
#include <stdio.h>
#include <stdlib.h>
#include <string.h>

#include "gridder.h"

static bool parse_number(const char *text, long long low, long long high, long long *number) {
  // An instrument may pad its readings, but strtoll would skip line noise such as \r too.
  text += strspn(text, " \t");
  if (isspace((unsigned char)*text)) return false;

  char *end;
  errno = 0;
  *number = strtoll(text, &end, 10);
  return errno == 0 && end != text && *end == '\0' && low <= *number && *number <= high;
}

static void announce_line(const gridder_Survey *survey) {
  int64_t line = gridder_Survey_current_line(survey);
  if (gridder_Survey_is_waiting_for_line(survey)) {
    fprintf(stderr, "Choose a line: %" PRId64 " to repeat it, or %" PRId64 " to carry on.\n", line,
            line + 1);
  } else {
    bool is_outward = gridder_Survey_direction(survey) == gridder_Direction_outward;
    fprintf(stderr, "Walk line %" PRId64 " %s.\n", line, is_outward ? "outward" : "homeward");
  }
}

static void write_row(const gridder_Row *row) {
  printf("%" PRId64, row->line);
  for (size_t i = 0; i < row->cells.size; i++) {
    putchar(',');
    if (row->cells.data[i].is_some) printf("%" PRId64, row->cells.data[i].value);
  }
  putchar('\n');

  // The walker mustn't carry on in the belief that rows are being saved.
  if (fflush(stdout) != 0 || ferror(stdout)) {
    perror("Can't save the row");
    exit(1);
  }
}

static void describe_row(const gridder_Row *row) {
  fprintf(stderr, "Saved line %" PRId64, row->line);
  if (row->baseline.is_some) fprintf(stderr, ", baseline %" PRId32, row->baseline.value);
  if (row->lag.is_some) fprintf(stderr, ", lag %" PRId64, row->lag.value);
  if (row->shift != 0) fprintf(stderr, ", moved by %" PRId64, row->shift);
  fprintf(stderr, ".\n");
}

static void ask_for_repeat(gridder_Repeat why) {
  if (why.kind == gridder_Repeat_wrong_mark_count) {
    fprintf(stderr, "REPEAT: wrong number of marks (%" PRId64 ").\n", why.wrong_mark_count);
  } else if (why.kind == gridder_Repeat_no_readings_after_mark) {
    fprintf(stderr, "REPEAT: no readings after mark %" PRId64 ".\n", why.no_readings_after_mark);
  } else {
    fprintf(stderr, "REPEAT: no line was chosen.\n");
  }
}

static void press_mark(gridder_Survey *survey) {
  gridder_Survey_press_mark(survey);

  // A walker who missed the flag is about to walk a whole line for nothing.
  if (gridder_Survey_is_waiting_for_line(survey) && gridder_Survey_marks_pressed(survey) == 1) {
    announce_line(survey);
  }
}

static void end_pass(gridder_Survey *survey, bool *is_complete) {
  gridder_RowOrRepeat outcome = gridder_Survey_end_pass(survey);
  if (outcome.kind == gridder_RowOrRepeat_ok) {
    write_row(&outcome.ok);
    describe_row(&outcome.ok);
    gridder_drop_Row(&outcome.ok);
  } else {
    ask_for_repeat(outcome.failed);
    if (outcome.failed.kind == gridder_Repeat_no_line_chosen) *is_complete = false;
  }
  announce_line(survey);
}

// Returns false if the text is neither a reading nor a button. Clears is_complete if it ends a pass
// for which no line was chosen.
static bool push(gridder_Survey *survey, const char *text, bool *is_complete) {
  long long number;
  if (parse_number(text, INT32_MIN, INT32_MAX, &number)) {
    gridder_Survey_add_reading(survey, (int32_t)number);
  } else if (strcmp(text, "mark") == 0) {
    press_mark(survey);
  } else if (strcmp(text, "leave") == 0) {
    gridder_Survey_leave_line(survey);
  } else if (strcmp(text, "rejoin") == 0) {
    gridder_Survey_rejoin_line(survey);
  } else if (strcmp(text, "end") == 0) {
    end_pass(survey, is_complete);
  } else if (strncmp(text, "line ", 5) == 0 && parse_number(text + 5, 0, UINT32_MAX, &number)) {
    gridder_Survey_go_to_line(survey, (uint32_t)number);
    announce_line(survey);
  } else {
    return false;
  }
  return true;
}

// Returns false if anything was lost. Noise on the cable doesn't stop the survey.
static bool log_survey(gridder_Survey *survey) {
  bool is_complete = true;
  char *text = NULL;
  size_t capacity = 0;
  ssize_t size;

  announce_line(survey);
  for (long long number = 1; (size = getline(&text, &capacity, stdin)) >= 0; number++) {
    while (size > 0 && (text[size - 1] == '\n' || text[size - 1] == '\r')) text[--size] = '\0';

    // A zero byte from the cable would otherwise end the text early, and make 1234 read as 12.
    bool has_zero_byte = strlen(text) != (size_t)size;
    if (size == 0 || (!has_zero_byte && push(survey, text, &is_complete))) continue;
    fprintf(stderr, "Ignored input line %lld, which is garbled.\n", number);
    is_complete = false;
  }
  if (ferror(stdin)) {
    perror("Can't read the input");
    is_complete = false;
  }
  free(text);

  if (gridder_Survey_marks_pressed(survey) > 0) {
    fprintf(stderr, "The last pass was never ended, so it has no row.\n");
    is_complete = false;
  }
  return is_complete;
}

static _Noreturn void exit_with_usage(void) {
  fprintf(stderr, "Usage: logger MAX_LAG MARK...\n"
                  "Both are in cells. Give two or more marks, which rise from 0.\n");
  exit(2);
}

static uint32_t parse_cells(const char *argument) {
  long long cells;
  if (!parse_number(argument, 0, UINT32_MAX, &cells)) exit_with_usage();
  return (uint32_t)cells;
}

int main(int argc, char **argv) {
  if (argc < 3) exit_with_usage();
  uint32_t max_lag = parse_cells(argv[1]);
  size_t mark_count = (size_t)argc - 2;
  uint32_t marks[mark_count];
  for (size_t i = 0; i < mark_count; i++) marks[i] = parse_cells(argv[i + 2]);

  gridder_SurveyOrBadMarks made = gridder_Survey_new((gridder_U32Slice){marks, mark_count}, max_lag);
  if (made.kind == gridder_SurveyOrBadMarks_failed) exit_with_usage();

  bool is_complete = log_survey(&made.ok);
  gridder_drop_Survey(&made.ok);
  return is_complete ? 0 : 1;
}
