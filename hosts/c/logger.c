// A small logger, with standard input in place of the serial port and the buttons. Each line of
// input is a reading, the name of a button or a request for a map. Rows go to standard output as CSV,
// each as soon as its pass ends, and messages for the walker go to standard error.
#include <ctype.h>
#include <errno.h>
#include <inttypes.h>
#include <limits.h>
#include <signal.h>
#include <stdarg.h>
#include <stdio.h>
#include <stdlib.h>
#include <string.h>
#include <sys/stat.h>
#include <unistd.h>

#include "gridder.h"

typedef struct {
  gridder_Survey *survey;
  const char *map_path;  // It's NULL if no file was named.
  long long input_line;  // The one that's being handled, counting from 1.
  bool had_trouble;
} Logger;

// Tells the walker that something was lost or refused. The survey goes on, but the exit code will be 1.
__attribute__((format(printf, 2, 3)))
static void report_trouble(Logger *logger, const char *format, ...) {
  va_list arguments;
  va_start(arguments, format);
  vfprintf(stderr, format, arguments);
  va_end(arguments);
  logger->had_trouble = true;
}

// Steps past the prefix, if the text begins with it.
static bool skip(const char **text, const char *prefix) {
  if (strncmp(*text, prefix, strlen(prefix)) != 0) return false;
  *text += strlen(prefix);
  return true;
}

// Steps past the number that the text begins with.
static bool read_number(const char **text, long long low, long long high, long long *number) {
  // strtoll would skip line noise such as \r.
  const char *start = *text;
  if (isspace((unsigned char)*start)) return false;

  char *end;
  errno = 0;
  *number = strtoll(start, &end, 10);
  *text = end;
  return errno == 0 && end != start && low <= *number && *number <= high;
}

static bool parse_number(const char *text, long long low, long long high, long long *number) {
  // An instrument may pad its readings.
  text += strspn(text, " \t");
  return read_number(&text, low, high, number) && *text == '\0';
}

// Reads `line N`.
static bool parse_line_choice(const char *text, long long *line) {
  return skip(&text, "line ") && parse_number(text, 0, UINT32_MAX, line);
}

static void announce_line(const gridder_Survey *survey) {
  int64_t line = gridder_Survey_current_line(survey);
  if (gridder_Survey_is_waiting_for_line(survey)) {
    fprintf(stderr, "Choose a line: %" PRId64 " to repeat it, or %" PRId64 " to carry on.\n", line,
            line + 1);
  } else {
    bool is_outward = gridder_Survey_direction(survey) == gridder_Direction_outward;
    fprintf(stderr, "Walk line %" PRId64 " %s.\n", line, is_outward ? "outward" : "homeward");
  }
}

static void write_csv(FILE *file, int64_t line, const gridder_IntOrNoneList *cells) {
  fprintf(file, "%" PRId64, line);
  for (size_t i = 0; i < cells->size; i++) {
    putc(',', file);
    if (cells->data[i].is_some) fprintf(file, "%" PRId64, cells->data[i].value);
  }
  putc('\n', file);
}

static void write_row(const gridder_Row *row) {
  write_csv(stdout, row->line, &row->cells);

  // The walker mustn't carry on in the belief that rows are being saved.
  if (fflush(stdout) != 0 || ferror(stdout)) {
    perror("Can't save the row");
    exit(1);
  }
}

static void describe_row(const gridder_Row *row) {
  fprintf(stderr, "Saved line %" PRId64, row->line);
  if (row->baseline.is_some) fprintf(stderr, ", baseline %" PRId32, row->baseline.value);
  if (row->lag.is_some) fprintf(stderr, ", lag %" PRId64, row->lag.value);
  if (row->shift != 0) fprintf(stderr, ", moved by %" PRId64, row->shift);
  fprintf(stderr, ".\n");
}

// A flag is part of an ordinary survey. It's only trouble if the walker misses it and walks on.
static void ask_for_repeat(Logger *logger, gridder_Repeat why) {
  if (why.kind == gridder_Repeat_wrong_mark_count) {
    fprintf(stderr, "REPEAT: wrong number of marks (%" PRId64 ").\n", why.wrong_mark_count);
  } else if (why.kind == gridder_Repeat_no_readings_after_mark) {
    fprintf(stderr, "REPEAT: no readings after mark %" PRId64 ".\n", why.no_readings_after_mark);
  } else {
    report_trouble(logger, "REPEAT: no line was chosen.\n");
  }
}

static void press_mark(gridder_Survey *survey) {
  gridder_Survey_press_mark(survey);

  // A walker who missed the flag is about to walk a whole line for nothing.
  if (gridder_Survey_is_waiting_for_line(survey) && gridder_Survey_marks_pressed(survey) == 1) {
    announce_line(survey);
  }
}

static void end_pass(Logger *logger) {
  gridder_RowOrRepeat outcome = gridder_Survey_end_pass(logger->survey);
  if (outcome.kind == gridder_RowOrRepeat_ok) {
    write_row(&outcome.ok);
    describe_row(&outcome.ok);
    gridder_drop_Row(&outcome.ok);
  } else {
    ask_for_repeat(logger, outcome.failed);
  }
  announce_line(logger->survey);
}

typedef struct {
  uint32_t first, last;
  bool is_flat;
  gridder_IntOrNone lag;
  bool is_filled;
} MapRequest;

// Reads `map FIRST LAST`, and then any of ` flat`, ` lag N` and ` fill`, in that order.
static bool parse_map_request(const char *text, MapRequest *request) {
  long long first, last, lag = 0;
  if (!skip(&text, "map ") || !read_number(&text, 0, UINT32_MAX, &first)) return false;
  if (!skip(&text, " ") || !read_number(&text, 0, UINT32_MAX, &last)) return false;
  bool is_flat = skip(&text, " flat");
  bool has_lag = skip(&text, " lag ");
  if (has_lag && !read_number(&text, INT64_MIN, INT64_MAX, &lag)) return false;
  bool is_filled = skip(&text, " fill");

  gridder_IntOrNone given_lag = {.is_some = has_lag, .value = lag};
  *request = (MapRequest){(uint32_t)first, (uint32_t)last, is_flat, given_lag, is_filled};
  return *text == '\0';
}

// Whether this is the logger's standard input, output or error, by whatever name.
static bool is_own_stream(const struct stat *file) {
  for (int descriptor = STDIN_FILENO; descriptor <= STDERR_FILENO; descriptor++) {
    struct stat stream;
    if (fstat(descriptor, &stream) != 0) continue;
    if (stream.st_dev == file->st_dev && stream.st_ino == file->st_ino) return true;
  }
  return false;
}

// Renaming would replace a link, a device or a read-only file as readily as an earlier map.
static bool may_replace(const char *path) {
  struct stat file;
  if (stat(path, &file) == 0) {
    return S_ISREG(file.st_mode) && !is_own_stream(&file) && access(path, W_OK) == 0;
  }

  bool is_link_to_no_file = lstat(path, &file) == 0;
  return !is_link_to_no_file;
}

// Returns true once the whole map is on the disk. It closes the descriptor either way.
static bool write_map(int descriptor, mode_t mode, const gridder_FieldMap *map) {
  FILE *file = fdopen(descriptor, "w");
  if (file == NULL) {
    close(descriptor);
    return false;
  }

  // A memory card may have no permissions to set, and can hold the map all the same.
  (void)fchmod(descriptor, mode);

  // A limit on the size of files would otherwise end the survey.
  void (*handler)(int) = signal(SIGXFSZ, SIG_IGN);
  for (size_t i = 0; i < map->rows.size && !ferror(file); i++) {
    write_csv(file, map->rows.data[i].line, &map->rows.data[i].cells);
  }
  bool is_written = fflush(file) == 0 && !ferror(file) && fsync(descriptor) == 0;
  if (fclose(file) != 0) is_written = false;
  signal(SIGXFSZ, handler);
  return is_written;
}

// Writes a draft beside the file and renames it, so that a failure leaves any earlier map whole.
static bool replace_file(const char *path, mode_t mode, const gridder_FieldMap *map) {
  char draft[PATH_MAX];
  const char *slash = strrchr(path, '/');
  int folder_size = slash == NULL ? 0 : (int)(slash - path) + 1;
  if (snprintf(draft, PATH_MAX, "%.*s.map-XXXXXX", folder_size, path) >= PATH_MAX) return false;
  int descriptor = mkstemp(draft);
  if (descriptor < 0) return false;

  if (write_map(descriptor, mode, map) && rename(draft, path) == 0) return true;
  unlink(draft);
  return false;
}

static mode_t new_file_mode(void) {
  mode_t mask = umask(0);
  umask(mask);
  return 0666 & ~mask;
}

// An earlier map keeps its permissions, and any symbolic link to it is followed.
static bool save_map(const char *path, const gridder_FieldMap *map) {
  struct stat earlier;
  if (stat(path, &earlier) != 0) return replace_file(path, new_file_mode(), map);

  char target[PATH_MAX];
  return realpath(path, target) != NULL && replace_file(target, earlier.st_mode & 0777, map);
}

static void describe_map(MapRequest request, const gridder_FieldMap *map) {
  fprintf(stderr, "Mapped lines %" PRIu32 " to %" PRIu32 ": ", request.first, request.last);
  if (map->lag.is_some) {
    fprintf(stderr, "lag %" PRId64, map->lag.value);
  } else {
    fprintf(stderr, "no lag");
  }
  if (request.lag.is_some) {
    fprintf(stderr, " (given).\n");
  } else {
    fprintf(stderr, " (%" PRId64 " outward, %" PRId64 " homeward).\n", map->outward_lag_count,
            map->homeward_lag_count);
  }
  if (request.is_filled) fprintf(stderr, "Cells filled: %" PRId64 ".\n", map->filled_count);
}

static void list_owed_lines(const gridder_IntList *owed) {
  for (size_t i = 0; i < owed->size; i++) {
    size_t start = i;
    while (i + 1 < owed->size && owed->data[i + 1] == owed->data[i] + 1) i++;
    fprintf(stderr, "%s%" PRId64, start == 0 ? "Still to walk: " : ", ", owed->data[start]);
    if (i > start) fprintf(stderr, "-%" PRId64, owed->data[i]);
  }
  if (owed->size > 0) fprintf(stderr, ".\n");
}

static gridder_FieldMapOrNoMap draw_map(const gridder_Survey *survey, MapRequest request) {
  if (request.is_filled) {
    return gridder_Survey_filled_map(survey, request.first, request.last, request.is_flat, request.lag);
  }
  return gridder_Survey_map(survey, request.first, request.last, request.is_flat, request.lag);
}

static const char *no_map_text(gridder_NoMap why) {
  if (why == gridder_NoMap_lines_backward) return "the lines are backward";
  if (why == gridder_NoMap_too_many_lines) return "too many lines";
  return "the lag is too large";
}

static void make_map(Logger *logger, MapRequest request) {
  if (logger->map_path == NULL) {
    report_trouble(logger, "No map: no file was named.\n");
    return;
  }

  gridder_FieldMapOrNoMap map = draw_map(logger->survey, request);
  if (map.kind == gridder_FieldMapOrNoMap_failed) {
    report_trouble(logger, "No map: %s.\n", no_map_text(map.failed));
    return;
  }

  if (may_replace(logger->map_path) && save_map(logger->map_path, &map.ok)) {
    describe_map(request, &map.ok);
    list_owed_lines(&map.ok.owed);
  } else {
    report_trouble(logger, "No map: the file can't be written.\n");
  }
  gridder_drop_FieldMap(&map.ok);
}

// Noise on the cable doesn't stop the survey.
static void ignore_garbled(Logger *logger) {
  report_trouble(logger, "Ignored input line %lld, which is garbled.\n", logger->input_line);
}

// Acts on one line of input.
static void push(Logger *logger, const char *text) {
  gridder_Survey *survey = logger->survey;
  long long number;
  MapRequest request;
  if (parse_number(text, INT32_MIN, INT32_MAX, &number)) {
    gridder_Survey_add_reading(survey, (int32_t)number);
  } else if (strcmp(text, "mark") == 0) {
    press_mark(survey);
  } else if (strcmp(text, "leave") == 0) {
    gridder_Survey_leave_line(survey);
  } else if (strcmp(text, "rejoin") == 0) {
    gridder_Survey_rejoin_line(survey);
  } else if (strcmp(text, "end") == 0) {
    end_pass(logger);
  } else if (parse_line_choice(text, &number)) {
    gridder_Survey_go_to_line(survey, (uint32_t)number);
    announce_line(survey);
  } else if (parse_map_request(text, &request)) {
    make_map(logger, request);
  } else {
    ignore_garbled(logger);
  }
}

static void log_survey(Logger *logger) {
  char *text = NULL;
  size_t capacity = 0;
  ssize_t size;

  announce_line(logger->survey);
  while ((size = getline(&text, &capacity, stdin)) >= 0) {
    logger->input_line++;
    while (size > 0 && (text[size - 1] == '\n' || text[size - 1] == '\r')) text[--size] = '\0';

    // A zero byte from the cable would otherwise end the text early, and make 1234 read as 12.
    if (strlen(text) != (size_t)size) {
      ignore_garbled(logger);
    } else if (size > 0) {
      push(logger, text);
    }
  }
  if (ferror(stdin)) report_trouble(logger, "Can't read the input: %s\n", strerror(errno));
  free(text);

  if (gridder_Survey_marks_pressed(logger->survey) > 0) {
    report_trouble(logger, "The last pass was never ended, so it has no row.\n");
  }
}

static _Noreturn void exit_with_usage(void) {
  fprintf(stderr, "Usage: logger [--map FILE] MAX_LAG MARK...\n"
                  "The numbers are in cells. Give two or more marks, which rise from 0.\n");
  exit(2);
}

static uint32_t parse_cells(const char *argument) {
  long long cells;
  if (!parse_number(argument, 0, UINT32_MAX, &cells)) exit_with_usage();
  return (uint32_t)cells;
}

int main(int argc, char **argv) {
  const char *map_path = NULL;
  if (argc >= 3 && strcmp(argv[1], "--map") == 0) {
    map_path = argv[2];
    argc -= 2;
    argv += 2;
  }

  if (argc < 3) exit_with_usage();
  uint32_t max_lag = parse_cells(argv[1]);
  size_t mark_count = (size_t)argc - 2;
  uint32_t marks[mark_count];
  for (size_t i = 0; i < mark_count; i++) marks[i] = parse_cells(argv[i + 2]);

  gridder_SurveyOrBadMarks made = gridder_Survey_new((gridder_U32Slice){marks, mark_count}, max_lag);
  if (made.kind == gridder_SurveyOrBadMarks_failed) exit_with_usage();

  Logger logger = {.survey = &made.ok, .map_path = map_path};
  log_survey(&logger);
  gridder_drop_Survey(&made.ok);
  return logger.had_trouble ? 1 : 0;
}
