// Tests the library's interface from C.
#include <pthread.h>
#include <stdio.h>
#include <stdlib.h>
#include <string.h>

#include "lookalike.h"

#define EXPECT(condition)                                                     \
  do {                                                                        \
    if (!(condition)) {                                                       \
      fprintf(stderr, "%s:%d: failed: %s\n", __FILE__, __LINE__, #condition); \
      exit(1);                                                                \
    }                                                                         \
  } while (0)

// An o and a u are each a loop, and a w is two.
static const char LOOPS[] =
    "letter o o\nletter u u\nletter w w\nshapes loop\n"
    "rule o u -> loop\nrule w -> loop loop\n";

static lookalike_Bytes bytes_of(const char *text) {
  return (lookalike_Bytes){(const uint8_t *)text, strlen(text)};
}

static bool equals(lookalike_Text text, const char *expected) {
  return text.size == strlen(expected) && memcmp(text.data, expected, text.size) == 0;
}

// The source is freed at once, so a sanitizer would notice if the table still read it.
static lookalike_Table compile_loops(void) {
  char *source = strdup(LOOPS);
  EXPECT(source);
  lookalike_TableOrBadTable compiled = lookalike_Table_compile(bytes_of(source));
  free(source);
  EXPECT(compiled.kind == lookalike_TableOrBadTable_ok);
  return compiled.ok;
}

static void test_bad_table(void) {
  lookalike_TableOrBadTable compiled = lookalike_Table_compile(bytes_of("letter o o\nrule o -> lop"));
  EXPECT(compiled.kind == lookalike_TableOrBadTable_failed);
  EXPECT(compiled.failed.line == 2);

  lookalike_Text message = lookalike_bad_table_message(&compiled.failed);
  EXPECT(equals(message, "line 2: expected a declared shape, but found `lop`"));
  lookalike_drop_Text(&message);
  lookalike_drop_BadTable(&compiled.failed);
}

static void test_key(const lookalike_Table *table) {
  char word[] = "wu";
  lookalike_TextOrBadWord key = lookalike_Table_key(table, bytes_of(word));
  EXPECT(key.kind == lookalike_TextOrBadWord_ok && equals(key.ok, "loop.loop.loop."));
  EXPECT(strcmp(word, "wu") == 0);
  lookalike_drop_Text(&key.ok);
}

static void test_alternatives(const lookalike_Table *table) {
  static const char *const expected[] = {"w", "oo", "uo", "uu"};
  char word[] = "ou";
  for (uint64_t limit = 0; limit <= 5; limit++) {
    lookalike_AlternativesOrBadWord found = lookalike_Table_alternatives(table, bytes_of(word), limit);
    EXPECT(found.kind == lookalike_AlternativesOrBadWord_ok);
    EXPECT(found.ok.is_shortened == (limit < 4));
    EXPECT(found.ok.spellings.size == (limit < 4 ? limit : 4));
    for (size_t i = 0; i < found.ok.spellings.size; i++) {
      EXPECT(equals(found.ok.spellings.data[i], expected[i]));
    }
    lookalike_drop_Alternatives(&found.ok);
  }
  EXPECT(strcmp(word, "ou") == 0);
}

static void expect_refusal(const lookalike_Table *table, lookalike_Bytes word, const char *reason) {
  lookalike_TextOrBadWord key = lookalike_Table_key(table, word);
  EXPECT(key.kind == lookalike_TextOrBadWord_failed);

  lookalike_AlternativesOrBadWord found = lookalike_Table_alternatives(table, word, 1);
  EXPECT(found.kind == lookalike_AlternativesOrBadWord_failed && found.failed.kind == key.failed.kind);

  lookalike_Text message = lookalike_bad_word_message(&key.failed);
  EXPECT(equals(message, reason));
  lookalike_drop_Text(&message);
}

static void test_bad_words(const lookalike_Table *table) {
  expect_refusal(table, (lookalike_Bytes){NULL, 0}, "the word is empty");
  expect_refusal(table, bytes_of("o\xff"), "the word isn't UTF-8");
  expect_refusal(table, (lookalike_Bytes){(const uint8_t *)"o\0o", 3}, "the table has no rule for U+0000");
}

// Caps a search's memory as README.md shows. The word has far too many spellings to list.
static void test_memory_cap(const lookalike_Table *table) {
  lookalike_Bytes word = bytes_of("wwwwwwwwwwwwwwwwwwww");
  lookalike_AlternativesOrBadWord found;

  lookalike_Heap heap = {.limit = 1 << 20};
  lookalike_TryStatus status =
      lookalike_TRY(&heap, found = lookalike_Table_alternatives(table, word, UINT64_MAX));
  EXPECT(status == lookalike_OUT_OF_MEMORY);
  lookalike_free_heap(&heap);

  // The table wasn't made with that heap, so it still works.
  lookalike_Heap next = {.limit = 1 << 20};
  status = lookalike_TRY(&next, found = lookalike_Table_alternatives(table, word, 1));
  EXPECT(status == lookalike_RETURNED && found.kind == lookalike_AlternativesOrBadWord_ok);
  EXPECT(found.ok.spellings.size == 1 && equals(found.ok.spellings.data[0], "oowwwwwwwwwwwwwwwwwww"));
  lookalike_free_heap(&next);
}

static void *use_table(void *table) {
  for (int round = 0; round < 2000; round++) {
    test_key(table);
    test_alternatives(table);
    test_bad_words(table);
  }
  return NULL;
}

static void test_threads_share_a_table(lookalike_Table *table) {
  enum { THREAD_COUNT = 4 };
  pthread_t threads[THREAD_COUNT];
  for (int i = 0; i < THREAD_COUNT; i++) EXPECT(pthread_create(&threads[i], NULL, use_table, table) == 0);
  for (int i = 0; i < THREAD_COUNT; i++) EXPECT(pthread_join(threads[i], NULL) == 0);
}

int main(void) {
  test_bad_table();

  lookalike_Table table = compile_loops();
  test_key(&table);
  test_alternatives(&table);
  test_bad_words(&table);
  test_memory_cap(&table);
  test_threads_share_a_table(&table);
  lookalike_drop_Table(&table);
}
