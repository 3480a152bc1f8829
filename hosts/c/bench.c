// Times the library on long lists that change in different ways.
//
//     bench ROWS [unhashed]
//
// It also counts the callbacks' questions, and fails if a comparison that should be quick asks too
// many. Unlike a time, that count is the same on every machine. Filtering needs no hashes to be
// quick, so it's always timed both ways.
#include "rowdiff.h"

#include <stdio.h>
#include <stdlib.h>
#include <string.h>
#include <time.h>

enum { MAX_QUESTIONS_PER_ROW = 100 };

typedef struct { uint64_t *old, *new; int64_t old_size, new_size, questions; } Lists;

static bool same_row(void *context, int64_t old_row, int64_t new_row) {
  Lists *lists = context;
  lists->questions++;
  return lists->old[old_row] == lists->new[new_row];
}

static bool same_contents(void *context, int64_t old_row, int64_t new_row) {
  (void)context, (void)old_row, (void)new_row;
  return true;
}

static uint64_t id_of(void *ids, int64_t row) { return ((uint64_t *)ids)[row]; }

static void swap(uint64_t *ids, int64_t a, int64_t b) {
  uint64_t id = ids[a];
  ids[a] = ids[b];
  ids[b] = id;
}

static void swap_at_random(Lists *lists, int64_t times) {
  while (times--) swap(lists->new, rand() % lists->new_size, rand() % lists->new_size);
}

static void unchanged(Lists *lists) { (void)lists; }
static void ten_swaps(Lists *lists) { swap_at_random(lists, 10); }
static void a_tenth_swapped(Lists *lists) { swap_at_random(lists, lists->new_size / 20); }

static void all_replaced(Lists *lists) {
  for (int64_t i = 0; i < lists->new_size; i++) lists->new[i] = ~lists->old[i];
}

static void reversed(Lists *lists) {
  for (int64_t i = 0; i < lists->new_size / 2; i++) swap(lists->new, i, lists->new_size - 1 - i);
}

static void shuffled(Lists *lists) {
  for (int64_t i = 1; i < lists->new_size; i++) swap(lists->new, i, rand() % (i + 1));
}

static void shuffled_triples(Lists *lists) {
  for (int64_t i = 0; i < lists->old_size; i++)
    lists->old[i] = lists->new[i] = lists->old[i - i % 3];
  shuffled(lists);
}

static void filtered(Lists *lists) {
  lists->new_size = (lists->old_size + 1) / 2;
  for (int64_t j = 0; j < lists->new_size; j++) lists->new[j] = lists->old[2 * j];
}

static void filtered_sections(Lists *lists) {
  for (int64_t i = 0; i < lists->old_size; i += 10) lists->old[i] = 0;
  filtered(lists);
}

static void undo(Lists *lists) {
  *lists = (Lists){lists->new, lists->old, lists->new_size, lists->old_size, 0};
}

static void filter_cleared(Lists *lists) {
  filtered_sections(lists);
  undo(lists);
}

static void filtered_ten_new(Lists *lists) {
  filtered_sections(lists);
  for (int k = 0; k < 10; k++) lists->new[k * lists->new_size / 10] = k + 1;
}

static void cleared_ten_gone(Lists *lists) {
  filtered_ten_new(lists);
  undo(lists);
}

// A change begins with two equal lists of unique rows, and edits them.
typedef struct { const char *name; void (*make)(Lists *); } Change;

// These only have to be quick with hashes.
static const Change general_changes[] = {
    {"unchanged", unchanged},
    {"ten swaps", ten_swaps},
    {"a tenth swapped", a_tenth_swapped},
    {"all replaced", all_replaced},
    {"reversed", reversed},
    {"shuffled", shuffled},
    {"shuffled triples", shuffled_triples},
};

// These have to be quick either way.
static const Change filters[] = {
    {"filtered", filtered},
    {"filtered sections", filtered_sections},
    {"filter cleared", filter_cleared},
    {"filtered, ten new", filtered_ten_new},
    {"cleared, ten gone", cleared_ten_gone},
};

// Prints the time that a change takes, and returns whether it asked few enough questions to be
// called quick. `rows` is the size of the longer list.
static bool measure(Change change, int64_t rows, bool is_hashed) {
  Lists lists = {malloc(rows * sizeof(uint64_t)), malloc(rows * sizeof(uint64_t)), rows, rows, 0};
  if (!lists.old || !lists.new) abort();
  for (int64_t i = 0; i < rows; i++) lists.old[i] = lists.new[i] = i * 0x9e3779b97f4a7c15u;
  change.make(&lists);

  rowdiff_View view = {.top = lists.old_size / 2};
  clock_t start = clock();
  rowdiff_ChangesOrBadView result =
      is_hashed ? rowdiff_compare_hashed(lists.old_size, lists.new_size, &view, id_of, lists.old,
                                         id_of, lists.new, same_row, &lists, same_contents, &lists)
                : rowdiff_compare(lists.old_size, lists.new_size, &view, same_row, &lists,
                                  same_contents, &lists);
  double ms = 1000.0 * (clock() - start) / CLOCKS_PER_SEC;
  if (result.kind != rowdiff_ChangesOrBadView_ok) abort();

  printf("%-18s %-8s %9.1f ms %8zu steps %9.1f questions a row\n", change.name,
         is_hashed ? "hashed" : "unhashed", ms, result.ok.steps.size,
         (double)lists.questions / rows);
  rowdiff_drop_Changes(&result.ok);
  free(lists.old);
  free(lists.new);
  return lists.questions <= MAX_QUESTIONS_PER_ROW * rows;
}

int main(int argc, char **argv) {
  int64_t rows = argc > 1 ? atoll(argv[1]) : 0;
  bool is_hashed = argc == 2;
  if (rows <= 0 || argc > 3 || (argc == 3 && strcmp(argv[2], "unhashed") != 0)) {
    fputs("usage: bench ROWS [unhashed]\n", stderr);
    return 2;
  }

  int too_slow = 0;
  for (size_t k = 0; k < sizeof general_changes / sizeof(Change); k++) {
    bool is_quick = measure(general_changes[k], rows, is_hashed);
    if (is_hashed && !is_quick) too_slow++;
  }

  for (int with_hashes = 0; with_hashes < 2; with_hashes++) {
    for (size_t k = 0; k < sizeof filters / sizeof(Change); k++) {
      if (!measure(filters[k], rows, with_hashes)) too_slow++;
    }
  }

  if (too_slow > 0) fputs("A comparison asked too many questions.\n", stderr);
  return too_slow > 0;
}
