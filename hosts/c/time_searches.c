// Prints how many seconds of CPU time it takes to list ten alternatives of each word, leaving compiling aside.
//
//     time_searches WORD... < TABLE
#include <stdio.h>
#include <stdlib.h>
#include <string.h>
#include <time.h>

#include "lookalike.h"

// speed_test.py counts this function's instructions, by its name.
__attribute__((noinline))
void search_each(const lookalike_Table *table, char **words) {
  for (; *words; words++) {
    lookalike_Bytes word = {(const uint8_t *)*words, strlen(*words)};
    lookalike_AlternativesOrBadWord found = lookalike_Table_alternatives(table, word, 10);
    if (found.kind != lookalike_AlternativesOrBadWord_ok) exit(1);
    lookalike_drop_Alternatives(&found.ok);
  }
}

int main(int argc, char **argv) {
  char *source = NULL;
  size_t capacity = 0;
  ssize_t size = getdelim(&source, &capacity, '\0', stdin);
  if (argc < 2 || size < 0) return 1;
  lookalike_TableOrBadTable table = lookalike_Table_compile((lookalike_Bytes){(const uint8_t *)source, size});
  if (table.kind != lookalike_TableOrBadTable_ok) return 1;

  clock_t start = clock();
  search_each(&table.ok, argv + 1);
  printf("%f\n", (double)(clock() - start) / CLOCKS_PER_SEC);
}
