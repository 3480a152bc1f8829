// Times the library on long lists that change in different ways.
//
//     bench ROWS [unhashed]
//
// It also counts the callbacks' questions, and fails if a comparison that should be quick asks too
// many. Unlike a time, that count is the same on every machine. Filtering needs no hashes to be
// quick, so it's always timed both ways.
#include "rowdiff.h"

#include <stdio.h>
#include <stdlib.h>
#include <string.h>
#include <time.h>

enum { MAX_QUESTIONS_PER_ROW = 100 };

typedef struct { uint64_t *old, *new; int64_t size, new_size, questions; } Lists;

static bool same_row(void *context, int64_t old_row, int64_t new_row) {
  Lists *lists = context;
  lists->questions++;
  return lists->old[old_row] == lists->new[new_row];
}

static bool same_contents(void *context, int64_t old_row, int64_t new_row) {
  (void)context, (void)old_row, (void)new_row;
  return true;
}

static uint64_t id_of(void *ids, int64_t row) { return ((uint64_t *)ids)[row]; }

static void swap(uint64_t *ids, int64_t a, int64_t b) {
  uint64_t id = ids[a];
  ids[a] = ids[b];
  ids[b] = id;
}

static void swap_at_random(Lists *lists, int64_t times) {
  while (times--) swap(lists->new, rand() % lists->size, rand() % lists->size);
}

static void unchanged(Lists *lists) { (void)lists; }
static void ten_swaps(Lists *lists) { swap_at_random(lists, 10); }
static void a_tenth_swapped(Lists *lists) { swap_at_random(lists, lists->size / 20); }

static void all_replaced(Lists *lists) {
  for (int64_t i = 0; i < lists->size; i++) lists->new[i] = ~lists->old[i];
}

static void reversed(Lists *lists) {
  for (int64_t i = 0; i < lists->size / 2; i++) swap(lists->new, i, lists->size - 1 - i);
}

static void shuffled(Lists *lists) {
  for (int64_t i = 1; i < lists->size; i++) swap(lists->new, i, rand() % (i + 1));
}

static void shuffled_triples(Lists *lists) {
  for (int64_t i = 0; i < lists->size; i++) lists->old[i] = lists->new[i] = lists->old[i - i % 3];
  shuffled(lists);
}

static void filtered(Lists *lists) {
  lists->new_size = (lists->size + 1) / 2;
  for (int64_t j = 0; j < lists->new_size; j++) lists->new[j] = lists->old[2 * j];
}

static void filtered_sections(Lists *lists) {
  for (int64_t i = 0; i < lists->size; i += 10) lists->old[i] = 0;
  filtered(lists);
}

static void undo(Lists *lists) {
  *lists = (Lists){lists->new, lists->old, lists->new_size, lists->size, 0};
}

static void filter_cleared(Lists *lists) {
  filtered_sections(lists);
  undo(lists);
}

static void filtered_ten_new(Lists *lists) {
  filtered_sections(lists);
  for (int k = 0; k < 10; k++) lists->new[k * lists->new_size / 10] = k + 1;
}

static void cleared_ten_gone(Lists *lists) {
  filtered_ten_new(lists);
  undo(lists);
}

// Returns whether the comparison asked few enough questions to be called quick.
static bool measure(const char *name, void (*change)(Lists *), int64_t size, bool is_hashed) {
  Lists lists = {malloc(size * sizeof(uint64_t)), malloc(size * sizeof(uint64_t)), size, size, 0};
  if (!lists.old || !lists.new) abort();
  for (int64_t i = 0; i < size; i++) lists.old[i] = lists.new[i] = i * 0x9e3779b97f4a7c15u;
  change(&lists);

  rowdiff_View view = {.top = lists.size / 2};
  clock_t start = clock();
  rowdiff_ChangesOrBadView result =
      is_hashed ? rowdiff_compare_hashed(lists.size, lists.new_size, &view, id_of, lists.old, id_of,
                                         lists.new, same_row, &lists, same_contents, &lists)
                : rowdiff_compare(lists.size, lists.new_size, &view, same_row, &lists,
                                  same_contents, &lists);
  double ms = 1000.0 * (clock() - start) / CLOCKS_PER_SEC;
  if (result.kind != rowdiff_ChangesOrBadView_ok) abort();

  printf("%-18s %-8s %9.1f ms %8zu steps %9.1f questions a row\n", name,
         is_hashed ? "hashed" : "unhashed", ms, result.ok.steps.size,
         (double)lists.questions / size);
  rowdiff_drop_Changes(&result.ok);
  free(lists.old);
  free(lists.new);
  return lists.questions <= MAX_QUESTIONS_PER_ROW * size;
}

int main(int argc, char **argv) {
  int64_t size = argc > 1 ? atoll(argv[1]) : 0;
  bool is_hashed = argc == 2;
  if (size <= 0 || argc > 3 || (argc == 3 && strcmp(argv[2], "unhashed") != 0)) {
    fputs("usage: bench ROWS [unhashed]\n", stderr);
    return 2;
  }

  bool is_quick = measure("unchanged", unchanged, size, is_hashed);
  is_quick &= measure("ten swaps", ten_swaps, size, is_hashed);
  is_quick &= measure("a tenth swapped", a_tenth_swapped, size, is_hashed);
  is_quick &= measure("all replaced", all_replaced, size, is_hashed);
  is_quick &= measure("reversed", reversed, size, is_hashed);
  is_quick &= measure("shuffled", shuffled, size, is_hashed);
  is_quick &= measure("shuffled triples", shuffled_triples, size, is_hashed);
  is_quick |= !is_hashed;  // Without hashes, those may be slow.

  for (int with_hashes = 0; with_hashes < 2; with_hashes++) {
    is_quick &= measure("filtered", filtered, size, with_hashes);
    is_quick &= measure("filtered sections", filtered_sections, size, with_hashes);
    is_quick &= measure("filter cleared", filter_cleared, size, with_hashes);
    is_quick &= measure("filtered, ten new", filtered_ten_new, size, with_hashes);
    is_quick &= measure("cleared, ten gone", cleared_ten_gone, size, with_hashes);
  }

  if (!is_quick) fputs("A comparison asked too many questions.\n", stderr);
  return !is_quick;
}
