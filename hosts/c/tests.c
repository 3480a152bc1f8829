// Calls the built library as a C program does, and applies its steps to real arrays.
#include "rowdiff.h"

#include <stdio.h>
#include <stdlib.h>
#include <string.h>

#define CHECK(condition)                                                    \
  do {                                                                      \
    if (!(condition)) {                                                     \
      fprintf(stderr, "%s:%d: failed: %s\n", __FILE__, __LINE__, #condition); \
      exit(1);                                                              \
    }                                                                       \
  } while (0)

enum { MAX_ROWS = 200 };

typedef struct { int id, contents; } Row;
typedef struct { Row rows[2 * MAX_ROWS]; int64_t size; } List;
typedef struct { List old, new; } Lists;

static bool same_row(void *context, int64_t old_row, int64_t new_row) {
  const Lists *lists = context;
  CHECK(0 <= old_row && old_row < lists->old.size && 0 <= new_row && new_row < lists->new.size);
  return lists->old.rows[old_row].id == lists->new.rows[new_row].id;
}

static bool same_contents(void *context, int64_t old_row, int64_t new_row) {
  const Lists *lists = context;
  CHECK(same_row(context, old_row, new_row));
  return lists->old.rows[old_row].contents == lists->new.rows[new_row].contents;
}

// Only a few bits, so that different rows often share a hash.
static uint64_t hash_of(void *context, int64_t row) {
  const List *list = context;
  CHECK(0 <= row && row < list->size);
  return (uint64_t)list->rows[row].id << 57;
}

static void take_out(List *list, int64_t at, int64_t count, Row *taken) {
  CHECK(at >= 0 && count > 0 && at + count <= list->size);
  memcpy(taken, list->rows + at, count * sizeof(Row));
  list->size -= count;
  memmove(list->rows + at, list->rows + at + count, (list->size - at) * sizeof(Row));
}

static void put_in(List *list, int64_t at, int64_t count, const Row *rows) {
  CHECK(at >= 0 && count > 0 && at <= list->size);
  memmove(list->rows + at + count, list->rows + at, (list->size - at) * sizeof(Row));
  memcpy(list->rows + at, rows, count * sizeof(Row));
  list->size += count;
}

static void check_steps(const Lists *lists, rowdiff_StepList steps) {
  List screen = lists->old;
  Row taken[MAX_ROWS];
  for (size_t i = 0; i < steps.size; i++) {
    rowdiff_Step step = steps.data[i];
    switch (step.kind) {
    case rowdiff_Step_remove:
      take_out(&screen, step.remove.at, step.remove.count, taken);
      break;
    case rowdiff_Step_move:
      take_out(&screen, step.move.from, step.move.count, taken);
      put_in(&screen, step.move.to, step.move.count, taken);
      break;
    case rowdiff_Step_insert:
      put_in(&screen, step.insert.at, step.insert.count, lists->new.rows + step.insert.at);
      break;
    case rowdiff_Step_refresh:
      CHECK(step.refresh.at + step.refresh.count <= screen.size);
      for (int64_t row = step.refresh.at; row < step.refresh.at + step.refresh.count; row++)
        screen.rows[row].contents = lists->new.rows[row].contents;
      break;
    default:
      CHECK(!"a known kind of step");
    }
  }

  CHECK(screen.size == lists->new.size);
  CHECK(memcmp(screen.rows, lists->new.rows, screen.size * sizeof(Row)) == 0);
}

static int64_t rows_moved(rowdiff_StepList steps) {
  int64_t total = 0;
  for (size_t i = 0; i < steps.size; i++)
    if (steps.data[i].kind == rowdiff_Step_move) total += steps.data[i].move.count;
  return total;
}

static List random_list(int identities) {
  List list = {.size = rand() % (MAX_ROWS + 1)};
  for (int64_t i = 0; i < list.size; i++) list.rows[i] = (Row){rand() % identities, rand() % 2};
  return list;
}

static rowdiff_ChangesOrBadView compare(Lists *lists, const rowdiff_View *view) {
  return rowdiff_compare(lists->old.size, lists->new.size, view, same_row, lists, same_contents,
                         lists);
}

static void test_random_lists(void) {
  for (int round = 0; round < 2000; round++) {
    int identities = 1 + rand() % 300;
    Lists lists = {random_list(identities), random_list(identities)};
    rowdiff_ChangesOrBadView result = compare(&lists, &(rowdiff_View){0});
    CHECK(result.kind == rowdiff_ChangesOrBadView_ok);
    check_steps(&lists, result.ok.steps);

    rowdiff_ChangesOrBadView hashed = rowdiff_compare_hashed(
        lists.old.size, lists.new.size, &(rowdiff_View){0}, hash_of, &lists.old, hash_of, &lists.new,
        same_row, &lists, same_contents, &lists);
    CHECK(hashed.kind == rowdiff_ChangesOrBadView_ok);
    check_steps(&lists, hashed.ok.steps);
    CHECK(rows_moved(hashed.ok.steps) == rows_moved(result.ok.steps));

    rowdiff_drop_Changes(&result.ok);
    rowdiff_drop_Changes(&hashed.ok);
  }
}

static void test_the_view_is_followed_or_refused(void) {
  Lists lists = {
      .old = {.rows = {{1, 0}, {2, 0}, {3, 0}, {4, 0}}, .size = 4},
      .new = {.rows = {{4, 0}, {9, 0}, {1, 0}, {2, 0}}, .size = 4},
  };
  int64_t selected[] = {3, 2, 0};
  rowdiff_View view = {.selection = {.data = selected, .size = 3}, .top = 1};

  rowdiff_ChangesOrBadView result = compare(&lists, &view);
  CHECK(result.kind == rowdiff_ChangesOrBadView_ok);
  rowdiff_View moved = result.ok.view;
  CHECK(moved.top == 3 && moved.selection.size == 2);
  CHECK(moved.selection.data[0] == 0 && moved.selection.data[1] == 2);
  CHECK(moved.focus.kind == rowdiff_Focus_nowhere);
  CHECK(moved.height == 0 && moved.follow == rowdiff_Follow_nothing);
  rowdiff_drop_Changes(&result.ok);

  selected[1] = -1;
  result = compare(&lists, &view);
  CHECK(result.kind == rowdiff_ChangesOrBadView_failed);
  CHECK(result.failed.kind == rowdiff_BadView_selection_outside);
  CHECK(result.failed.selection_outside == -1);
}

static void test_a_window_is_kept_or_refused(void) {
  Lists lists = {
      .old = {.rows = {{1, 0}, {2, 0}, {3, 0}}, .size = 3},
      .new = {.rows = {{9, 0}, {1, 0}, {3, 0}, {4, 0}, {5, 0}}, .size = 5},
  };
  rowdiff_View view = {
      .top = 1, .focus = {.kind = rowdiff_Focus_row, .row = 3}, .height = INT64_MIN,
      .follow = rowdiff_Follow_end,
  };

  rowdiff_ChangesOrBadView result = compare(&lists, &view);
  CHECK(result.kind == rowdiff_ChangesOrBadView_failed);
  CHECK(result.failed.kind == rowdiff_BadView_focus_outside && result.failed.focus_outside == 3);

  view.focus.row = 1;
  result = compare(&lists, &view);
  CHECK(result.kind == rowdiff_ChangesOrBadView_failed);
  CHECK(result.failed.kind == rowdiff_BadView_negative_height);
  CHECK(result.failed.negative_height == INT64_MIN);

  view.height = 0;
  result = compare(&lists, &view);
  CHECK(result.kind == rowdiff_ChangesOrBadView_failed);
  CHECK(result.failed.kind == rowdiff_BadView_follow_without_height);

  view.height = 2;
  result = compare(&lists, &view);
  CHECK(result.kind == rowdiff_ChangesOrBadView_ok);
  rowdiff_View moved = result.ok.view;
  CHECK(moved.top == 3 && moved.focus.kind == rowdiff_Focus_row && moved.focus.row == 2);
  CHECK(moved.height == 2 && moved.follow == rowdiff_Follow_end);
  rowdiff_drop_Changes(&result.ok);
}

// Of a million rows, the last 300,000 move to the front. A row's id is its old index.
static uint64_t old_id(void *context, int64_t row) {
  (void)context;
  return row;
}

static uint64_t new_id(void *context, int64_t row) {
  (void)context;
  return (row + 700000) % 1000000;
}

static bool same_id(void *context, int64_t old_row, int64_t new_row) {
  return old_id(context, old_row) == new_id(context, new_row);
}

static int64_t top_after_moving(rowdiff_View view) {
  rowdiff_ChangesOrBadView result = rowdiff_compare_hashed(
      1000000, 1000000, &view, old_id, NULL, new_id, NULL, same_id, NULL, same_id, NULL);
  CHECK(result.kind == rowdiff_ChangesOrBadView_ok);
  int64_t new_top = result.ok.view.top;
  rowdiff_drop_Changes(&result.ok);
  return new_top;
}

static int64_t top_among_a_million(int64_t top, int64_t height) {
  return top_after_moving((rowdiff_View){.top = top, .height = height});
}

static void test_a_window_of_any_height_finds_its_rows_among_a_million(void) {
  CHECK(top_among_a_million(750000, 50) == 50000);
  CHECK(top_among_a_million(750000, 500000) == 50000);
  CHECK(top_among_a_million(750000, 900000) == 100000);  // Its old place still shows most of them.
  CHECK(top_among_a_million(750000, INT64_MAX) == 0);
}

static int64_t top_with_focus(int64_t top, int64_t height, int64_t focus) {
  return top_after_moving((rowdiff_View){
      .top = top, .focus = {.kind = rowdiff_Focus_row, .row = focus}, .height = height});
}

static void test_a_window_of_any_height_scrolls_to_its_focus_among_a_million(void) {
  CHECK(top_with_focus(699990, 50, 700005) == 5);
  CHECK(top_with_focus(699990, 50, 700040) == 999950);      // It wasn't visible.
  CHECK(top_with_focus(500000, 500000, 700000) == 0);
  CHECK(top_with_focus(500000, 500000, 999999) == 49999);   // Any nearer would lose the other rows.
  CHECK(top_with_focus(699970, 50, 700005) == 999950);      // No window has it and the other rows.
  CHECK(top_with_focus(500000, INT64_MAX, 999999) == 0);
}

static rowdiff_TryStatus try_compare(rowdiff_Heap *heap, Lists *lists) {
  rowdiff_View view = {0};
  return rowdiff_TRY(heap, compare(lists, &view));
}

static void test_a_call_that_stops_can_be_survived(void) {
  rowdiff_Heap heap = {0};
  CHECK(try_compare(&heap, &(Lists){.old.size = -1}) == rowdiff_PANICKED);
  rowdiff_free_heap(&heap);

  rowdiff_Heap another = {0};
  rowdiff_View view = {.height = 1, .follow = rowdiff_Follow_focus + 1};
  Lists empty = {0};
  CHECK(rowdiff_TRY(&another, compare(&empty, &view)) == rowdiff_PANICKED);
  rowdiff_free_heap(&another);

  rowdiff_Heap small = {.limit = 100};
  CHECK(try_compare(&small, &(Lists){.old.size = MAX_ROWS}) == rowdiff_OUT_OF_MEMORY);
}

static bool is_same_step(rowdiff_Step a, rowdiff_Step b) {
  if (a.kind != b.kind) return false;
  switch (a.kind) {
  case rowdiff_Step_remove: return a.remove.at == b.remove.at && a.remove.count == b.remove.count;
  case rowdiff_Step_insert: return a.insert.at == b.insert.at && a.insert.count == b.insert.count;
  case rowdiff_Step_refresh:
    return a.refresh.at == b.refresh.at && a.refresh.count == b.refresh.count;
  default:
    return a.move.from == b.move.from && a.move.to == b.move.to && a.move.count == b.move.count;
  }
}

static void check_a_call_with(rowdiff_Heap *heap, Lists *lists, rowdiff_StepList expected) {
  rowdiff_View view = {0};
  rowdiff_ChangesOrBadView result;
  CHECK(rowdiff_TRY(heap, result = compare(lists, &view)) == rowdiff_RETURNED);
  CHECK(result.kind == rowdiff_ChangesOrBadView_ok && result.ok.steps.size == expected.size);
  for (size_t i = 0; i < expected.size; i++)
    CHECK(is_same_step(result.ok.steps.data[i], expected.data[i]));
}

static void free_and_zero(rowdiff_Heap *heap) {
  rowdiff_free_heap(heap);
  *heap = (rowdiff_Heap){0};
}

static void test_one_heap_serves_every_call_if_it_is_zeroed(void) {
  Lists lists = {random_list(100), random_list(100)};
  rowdiff_ChangesOrBadView plain = compare(&lists, &(rowdiff_View){0});
  CHECK(plain.kind == rowdiff_ChangesOrBadView_ok && plain.ok.steps.size > 0);

  rowdiff_Heap heap = {0};
  for (int call = 0; call < 3; call++) {
    check_a_call_with(&heap, &lists, plain.ok.steps);
    free_and_zero(&heap);
  }

  // That also holds after a call that stopped.
  CHECK(try_compare(&heap, &(Lists){.old.size = -1}) == rowdiff_PANICKED);
  free_and_zero(&heap);
  check_a_call_with(&heap, &lists, plain.ok.steps);

  // This is what README.md warns of.
  rowdiff_free_heap(&heap);
  CHECK(try_compare(&heap, &lists) == rowdiff_HEAP_LOST);
  rowdiff_drop_Changes(&plain.ok);
}

// It takes six questions to get as far as Myers' algorithm, which then hears the opposite.
static bool six_noes_then_yes(void *questions, int64_t old_row, int64_t new_row) {
  (void)old_row, (void)new_row;
  return ++*(int *)questions > 6;
}

static void test_a_callback_that_contradicts_itself_is_named(void) {
  rowdiff_Heap heap = {0};
  rowdiff_View view = {0};
  int questions = 0;
  CHECK(rowdiff_TRY(&heap, rowdiff_compare(3, 2, &view, six_noes_then_yes, &questions,
                                           six_noes_then_yes, &questions)) == rowdiff_PANICKED);
  CHECK(strstr(rowdiff_stopped(), "same_row changed its answer"));
}

// These check their indexes as the others do, and then answer at random.
static bool fickle_answer(void *lists, int64_t old_row, int64_t new_row) {
  return same_row(lists, old_row, new_row) != (rand() % 50 == 0);
}

static uint64_t fickle_hash(void *list, int64_t row) { return hash_of(list, row) + rand() % 2; }

static rowdiff_TryStatus try_fickle(rowdiff_Heap *heap, Lists *lists) {
  rowdiff_View view = {0};
  return rowdiff_TRY(heap, rowdiff_compare_hashed(lists->old.size, lists->new.size, &view,
                                                  fickle_hash, &lists->old, fickle_hash, &lists->new,
                                                  fickle_answer, lists, fickle_answer, lists));
}

static void test_a_fickle_callback_is_only_asked_about_real_rows(void) {
  for (int round = 0; round < 2000; round++) {
    int identities = 1 + rand() % 300;
    Lists lists = {random_list(identities), random_list(identities)};
    rowdiff_Heap heap = {0};
    rowdiff_TryStatus status = try_fickle(&heap, &lists);
    if (status == rowdiff_PANICKED) CHECK(strstr(rowdiff_stopped(), "same_row changed its answer"));
    else CHECK(status == rowdiff_RETURNED);
    rowdiff_free_heap(&heap);
  }
}

int main(void) {
  srand(1);
  test_random_lists();
  test_the_view_is_followed_or_refused();
  test_a_window_is_kept_or_refused();
  test_a_window_of_any_height_finds_its_rows_among_a_million();
  test_a_window_of_any_height_scrolls_to_its_focus_among_a_million();
  test_a_call_that_stops_can_be_survived();
  test_one_heap_serves_every_call_if_it_is_zeroed();
  test_a_callback_that_contradicts_itself_is_named();
  test_a_fickle_callback_is_only_asked_about_real_rows();
  puts("The C tests passed.");
}
