// A small indexer. It keeps a text as it was typed, and finds the words in it that look like a query.
//
//     indexer TABLE TEXT LIMIT WORD...
//
// It exits with 1 if a file, the table or a query is refused, or if an answer or a report can't be
// written. It exits with 2 if it's called wrongly.
#include <errno.h>
#include <inttypes.h>
#include <signal.h>
#include <stdarg.h>
#include <stdio.h>
#include <stdlib.h>
#include <string.h>

#include "lookalike.h"

// The word points into the text, which is never changed. The key is only for searching.
typedef struct {
  lookalike_Text key;
  lookalike_Bytes word;
  size_t line;
} Entry;

// The entries are in order of key, and then of place in the text.
typedef struct {
  Entry *entries;
  size_t size, capacity;
} Index;

// Writes a line on standard error. If there's a reason, it ends the line, and is freed.
// A line that can't be written sets ferror(stderr), and doesn't end the process by a signal.
__attribute__((format(printf, 2, 3)))
static void report(lookalike_Text *reason, const char *format, ...) {
  void (*on_broken_pipe)(int) = signal(SIGPIPE, SIG_IGN);
  void (*on_file_too_large)(int) = signal(SIGXFSZ, SIG_IGN);

  va_list arguments;
  va_start(arguments, format);
  vfprintf(stderr, format, arguments);
  va_end(arguments);
  if (reason) {
    fwrite(reason->data, 1, reason->size, stderr);
    lookalike_drop_Text(reason);
  }
  fputc('\n', stderr);

  signal(SIGPIPE, on_broken_pipe);
  signal(SIGXFSZ, on_file_too_large);
}

static void give_up(const char *what) {
  report(NULL, "%s: %s", what, strerror(errno));
  exit(1);
}

static void *grow(void *items, size_t *capacity, size_t item_size) {
  *capacity = *capacity * 2 + 1024;
  items = realloc(items, *capacity * item_size);
  if (!items) give_up("indexer");
  return items;
}

static lookalike_Bytes read_file(const char *path) {
  FILE *file = fopen(path, "rb");
  if (!file) give_up(path);

  uint8_t *data = NULL;
  size_t size = 0, capacity = 0;
  while (size == capacity) {
    data = grow(data, &capacity, 1);
    size += fread(data + size, 1, capacity - size, file);
  }
  if (ferror(file)) give_up(path);
  fclose(file);
  return (lookalike_Bytes){data, size};
}

// A code point, and how many bytes it takes.
typedef struct {
  uint32_t code;
  size_t size;
} Character;

// Reads the UTF-8 character that begins at `at`. A byte that begins none is read as U+FFFD, which is neither a
// break nor a separator. So damage stays in its word, and the library refuses that.
static inline Character character_at(lookalike_Bytes text, size_t at) {
  const Character damaged = {0xfffd, 1};
  const uint8_t *bytes = text.data + at;
  if (bytes[0] < 0x80) return (Character){bytes[0], 1};

  // The first of two, three or four bytes is 110xxxxx, 1110xxxx or 11110xxx, where each x is a bit of the code.
  if (bytes[0] < 0xc0 || bytes[0] >= 0xf8) return damaged;
  size_t size = bytes[0] < 0xe0 ? 2 : bytes[0] < 0xf0 ? 3 : 4;
  if (text.size - at < size) return damaged;
  uint32_t code = bytes[0] & (0x7f >> size);

  // Each of the others is 10xxxxxx.
  for (size_t i = 1; i < size; i++) {
    if ((bytes[i] & 0xc0) != 0x80) return damaged;
    code = code << 6 | (bytes[i] & 0x3f);
  }

  // A code may not take more bytes than it needs.
  static const uint32_t lowest_code[] = {[2] = 0x80, [3] = 0x800, [4] = 0x10000};
  return code < lowest_code[size] ? damaged : (Character){code, size};
}

// Says whether a text is split at this character, whatever the table says.
static bool is_break(uint32_t code) {
  switch (code) {
    // ASCII whitespace, the no-break space and the byte order mark.
    case ' ': case '\t' ... '\r': case 0x00a0: case 0xfeff:
    // ASCII punctuation.
    case '!': case '"': case '(': case ')': case ',': case '.': case ':': case ';': case '?': case '[': case ']':
    // Mongolian punctuation. U+1807, the Sibe syllable boundary, is part of its word.
    case 0x1800 ... 0x1806: case 0x1808: case 0x1809:
    // Double quotes, the ellipsis, and ?! and !? as single characters.
    case 0x00ab: case 0x00bb: case 0x201c: case 0x201d: case 0x2026: case 0x2048: case 0x2049:
    // The CJK space, comma, period and brackets.
    case 0x3000 ... 0x3002: case 0x3008 ... 0x3011: case 0x3014: case 0x3015:
    // Vertical punctuation.
    case 0xfe10 ... 0xfe19: case 0xfe35 ... 0xfe48:
    // Full-width punctuation.
    case 0xff01: case 0xff08: case 0xff09: case 0xff0c: case 0xff1a: case 0xff1b: case 0xff1f:
      return true;
    default:
      return false;
  }
}

// Returns where the first break from `at` on begins, or else where the text ends.
static size_t next_break(lookalike_Bytes text, size_t at) {
  while (at < text.size) {
    Character next = character_at(text, at);
    if (is_break(next.code)) break;
    at += next.size;
  }
  return at;
}

// LF, CR LF and a lone CR each end one line, at their last byte.
static bool ends_line(lookalike_Bytes text, size_t at) {
  bool is_before_lf = at + 1 < text.size && text.data[at + 1] == '\n';
  return text.data[at] == '\n' || (text.data[at] == '\r' && !is_before_lf);
}

// Says whether this is the narrow space or the vowel separator.
static bool is_separator(uint32_t code) { return code == 0x202f || code == 0x180e; }

static lookalike_Bytes trim_separators(lookalike_Bytes word) {
  const size_t size = 3;  // Each separator takes this many bytes.
  size_t start = 0, end = word.size;
  while (end - start >= size && is_separator(character_at(word, start).code)) start += size;
  while (end - start >= size && is_separator(character_at(word, end - size).code)) end -= size;
  return (lookalike_Bytes){word.data + start, end - start};
}

static int compare_keys(lookalike_Text a, lookalike_Text b) {
  if (a.size != b.size) return a.size < b.size ? -1 : 1;
  return a.size == 0 ? 0 : memcmp(a.data, b.data, a.size);
}

static int compare_entries(const void *first, const void *second) {
  const Entry *a = first, *b = second;
  int order = compare_keys(a->key, b->key);
  return order != 0 ? order : (a->word.data > b->word.data) - (a->word.data < b->word.data);
}

static void add_entry(Index *index, Entry entry) {
  if (index->size == index->capacity) index->entries = grow(index->entries, &index->capacity, sizeof(Entry));
  index->entries[index->size++] = entry;
}

// Indexes a word by the key that it has without the separators at its edges. Returns false if it has no such
// separators, or no such key. `typed_key` is the word's key as it was typed, or NULL if it has none.
static bool add_trimmed(Index *index, const lookalike_Table *table, lookalike_Bytes word, size_t line,
                        const lookalike_Text *typed_key) {
  lookalike_Bytes trimmed = trim_separators(word);
  if (trimmed.size == word.size) return false;
  lookalike_TextOrBadWord key = lookalike_Table_key(table, trimmed);
  if (key.kind != lookalike_TextOrBadWord_ok) return false;

  // A search would list the word twice if it had two entries with one key.
  if (typed_key && compare_keys(*typed_key, key.ok) == 0) lookalike_drop_Text(&key.ok);
  else add_entry(index, (Entry){key.ok, word, line});
  return true;
}

// A text can't show whether a separator at a word's edge was meant, so the word is indexed both ways.
static void add_word(Index *index, const lookalike_Table *table, lookalike_Bytes word, size_t line) {
  lookalike_TextOrBadWord key = lookalike_Table_key(table, word);
  bool has_key = key.kind == lookalike_TextOrBadWord_ok;
  if (has_key) add_entry(index, (Entry){key.ok, word, line});
  bool has_trimmed_key = add_trimmed(index, table, word, line, has_key ? &key.ok : NULL);

  if (!has_key && !has_trimmed_key) {
    lookalike_Text reason = lookalike_bad_word_message(&key.failed);
    report(&reason, "line %zu: a word isn't indexed: ", line);
  }
}

static Index index_text(const lookalike_Table *table, lookalike_Bytes text) {
  Index index = {0};
  for (size_t at = 0, line = 1; at < text.size;) {
    size_t start = at;
    at = next_break(text, start);
    if (at > start) add_word(&index, table, (lookalike_Bytes){text.data + start, at - start}, line);
    if (at == text.size) break;
    if (ends_line(text, at)) line++;
    at += character_at(text, at).size;
  }

  if (index.size > 0) qsort(index.entries, index.size, sizeof(Entry), compare_entries);
  return index;
}

// Returns the position of the first entry whose key isn't less than this one.
static size_t first_entry(const Index *index, lookalike_Text key) {
  size_t low = 0, high = index->size;
  while (low < high) {
    size_t middle = low + (high - low) / 2;
    if (compare_keys(index->entries[middle].key, key) < 0) low = middle + 1;
    else high = middle;
  }
  return low;
}

// Prints a word and then its code points, since only those tell look-alikes apart.
static void print_word(const void *data, size_t size) {
  fwrite(data, 1, size, stdout);
  for (size_t at = 0; at < size;) {
    Character next = character_at((lookalike_Bytes){data, size}, at);
    printf(" %04" PRIX32, next.code);
    at += next.size;
  }
  putchar('\n');
}

static lookalike_Bytes bytes_of(const char *text) { return (lookalike_Bytes){(const uint8_t *)text, strlen(text)}; }

// Sets `key` to the query's, which the caller frees. If the query is refused, this reports why and returns false.
static bool check_query(const lookalike_Table *table, const char *query, lookalike_Text *key) {
  lookalike_Bytes word = bytes_of(query);
  lookalike_TextOrBadWord found = lookalike_Table_key(table, word);
  if (found.kind == lookalike_TextOrBadWord_failed) {
    lookalike_Text reason = lookalike_bad_word_message(&found.failed);
    report(&reason, "can't search for %s: ", query);
    return false;
  }

  // A table may have a rule for a break, but no word in the index has one.
  if (next_break(word, 0) < word.size) {
    report(NULL, "can't search for %s: the text is split into words at one of its characters", query);
    lookalike_drop_Text(&found.ok);
    return false;
  }

  *key = found.ok;
  return true;
}

static void print_matches(const Index *index, lookalike_Text key) {
  for (size_t at = first_entry(index, key); at < index->size; at++) {
    const Entry *entry = &index->entries[at];
    if (compare_keys(entry->key, key) != 0) break;
    printf("  found on line %zu: ", entry->line);
    print_word(entry->word.data, entry->word.size);
  }
}

static void print_alternatives(const lookalike_Table *table, lookalike_Bytes word, uint64_t limit) {
  lookalike_AlternativesOrBadWord others = lookalike_Table_alternatives(table, word, limit);
  if (others.kind != lookalike_AlternativesOrBadWord_ok) abort();  // A word with a key has a list.
  for (size_t i = 0; i < others.ok.spellings.size; i++) {
    printf("  also typed: ");
    print_word(others.ok.spellings.data[i].data, others.ok.spellings.data[i].size);
  }
  if (others.ok.is_shortened) puts("  (shortened: there are more spellings)");
  lookalike_drop_Alternatives(&others.ok);
}

// Returns false if the query is refused.
static bool answer_query(const lookalike_Table *table, const Index *index, const char *query, uint64_t limit) {
  lookalike_Text key;
  if (!check_query(table, query, &key)) return false;

  lookalike_Bytes word = bytes_of(query);
  print_word(word.data, word.size);
  printf("  key: %.*s\n", (int)key.size, key.data);
  print_matches(index, key);
  lookalike_drop_Text(&key);
  print_alternatives(table, word, limit);
  return true;
}

static bool parse_limit(const char *text, uint64_t *limit) {
  char *end;
  errno = 0;
  *limit = strtoull(text, &end, 10);
  return '0' <= text[0] && text[0] <= '9' && *end == '\0' && errno == 0;
}

int main(int argc, char **argv) {
  setvbuf(stderr, NULL, _IOLBF, BUFSIZ);  // A report then takes one write, and not three.

  uint64_t limit;
  if (argc < 5 || !parse_limit(argv[3], &limit)) {
    report(NULL, "usage: indexer TABLE TEXT LIMIT WORD...");
    return 2;
  }

  lookalike_Bytes source = read_file(argv[1]);
  lookalike_TableOrBadTable table = lookalike_Table_compile(source);
  free((void *)source.data);
  if (table.kind == lookalike_TableOrBadTable_failed) {
    lookalike_Text reason = lookalike_bad_table_message(&table.failed);
    report(&reason, "%s: ", argv[1]);
    lookalike_drop_BadTable(&table.failed);
    return 1;
  }

  lookalike_Bytes text = read_file(argv[2]);
  Index index = index_text(&table.ok, text);
  int status = 0;
  for (int i = 4; i < argc; i++) {
    if (!answer_query(&table.ok, &index, argv[i], limit)) status = 1;
  }
  if (fflush(stdout) != 0 || ferror(stdout)) give_up("standard output");
  if (ferror(stderr)) status = 1;

  for (size_t i = 0; i < index.size; i++) lookalike_drop_Text(&index.entries[i].key);
  free(index.entries);
  free((void *)text.data);
  lookalike_drop_Table(&table.ok);
  return status;
}
