// A small caller: an inbox whose messages change while the user is reading it. Where a real program
// would tell its list widget about each step, this one edits an array and prints it.
#include "rowdiff.h"

#include <inttypes.h>
#include <stdio.h>
#include <string.h>

typedef struct { uint64_t id; const char *subject; } Message;
typedef struct { Message messages[16]; int64_t size; } Inbox;
typedef struct { Inbox before, after; } Update;

// ---- The library's questions ----

static uint64_t hash_of(void *inbox, int64_t row) { return ((Inbox *)inbox)->messages[row].id; }

static bool same_message(void *context, int64_t old_row, int64_t new_row) {
  const Update *update = context;
  return update->before.messages[old_row].id == update->after.messages[new_row].id;
}

static bool same_subject(void *context, int64_t old_row, int64_t new_row) {
  const Update *update = context;
  return !strcmp(update->before.messages[old_row].subject, update->after.messages[new_row].subject);
}

// ---- The screen ----

static void remove_rows(Inbox *screen, int64_t at, int64_t count) {
  Message *rows = screen->messages;
  screen->size -= count;
  memmove(rows + at, rows + at + count, (screen->size - at) * sizeof *rows);
}

static void insert_rows(Inbox *screen, int64_t at, int64_t count, const Message *from) {
  Message *rows = screen->messages;
  memmove(rows + at + count, rows + at, (screen->size - at) * sizeof *rows);
  memcpy(rows + at, from, count * sizeof *rows);
  screen->size += count;
}

static void apply(Inbox *screen, rowdiff_Step step, const Inbox *after) {
  switch (step.kind) {
  case rowdiff_Step_remove:
    printf("remove %" PRId64 " at %" PRId64 "\n", step.remove.count, step.remove.at);
    remove_rows(screen, step.remove.at, step.remove.count);
    break;
  case rowdiff_Step_move: {
    rowdiff_Move move = step.move;
    printf("move %" PRId64 " from %" PRId64 " to %" PRId64 "\n", move.count, move.from, move.to);
    Inbox earlier = *screen;
    remove_rows(screen, move.from, move.count);
    insert_rows(screen, move.to, move.count, earlier.messages + move.from);
    break;
  }
  case rowdiff_Step_insert:
    printf("insert %" PRId64 " at %" PRId64 "\n", step.insert.count, step.insert.at);
    insert_rows(screen, step.insert.at, step.insert.count, after->messages + step.insert.at);
    break;
  case rowdiff_Step_refresh:
    printf("refresh %" PRId64 " at %" PRId64 "\n", step.refresh.count, step.refresh.at);
    for (int64_t row = step.refresh.at; row < step.refresh.at + step.refresh.count; row++)
      screen->messages[row].subject = after->messages[row].subject;
    break;
  }
}

// A bar marks the rows that are in the window, and an arrow the one with the focus.
static void draw(const Inbox *screen, const rowdiff_View *view) {
  for (int64_t row = 0; row < screen->size; row++) {
    bool is_selected = false;
    for (size_t i = 0; i < view->selection.size; i++) is_selected |= view->selection.data[i] == row;
    bool is_visible = row >= view->top && row - view->top < view->height;
    bool has_focus = view->focus.kind == rowdiff_Focus_row && view->focus.row == row;
    printf("%c %c [%c] %s\n", is_visible ? '|' : ' ', has_focus ? '>' : ' ',
           is_selected ? 'x' : ' ', screen->messages[row].subject);
  }
}

int main(void) {
  Update update = {
      .before = {.size = 6,
                 .messages = {{1, "Lunch?"}, {2, "You have won"}, {3, "You have won again"},
                              {4, "Invoice"}, {5, "Photos"}, {6, "Trip plans"}}},
      .after = {.size = 6,
                .messages = {{6, "Trip plans (1 reply)"}, {7, "Build passed"}, {8, "Welcome, Ann"},
                             {1, "Lunch?"}, {4, "Invoice"}, {5, "Photos"}}},
  };

  Inbox screen = update.before;
  int64_t selected[] = {4, 5};
  rowdiff_View view = {
      .selection = {.data = selected, .size = 2},
      .top = 0,
      .focus = {.kind = rowdiff_Focus_row, .row = 1},
      .height = 5,
      .follow = rowdiff_Follow_start,  // New mail shows, unless the user has scrolled down.
  };
  draw(&screen, &view);

  rowdiff_ChangesOrBadView result = rowdiff_compare_hashed(
      update.before.size, update.after.size, &view, hash_of, &update.before, hash_of, &update.after,
      same_message, &update, same_subject, &update);
  if (result.kind != rowdiff_ChangesOrBadView_ok) {
    fputs("The view was refused.\n", stderr);
    return 1;
  }

  putchar('\n');
  for (size_t i = 0; i < result.ok.steps.size; i++)
    apply(&screen, result.ok.steps.data[i], &update.after);
  putchar('\n');

  draw(&screen, &result.ok.view);
  rowdiff_drop_Changes(&result.ok);
}
