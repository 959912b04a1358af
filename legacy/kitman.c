/* The writer's output gives away which kits hold placebo, in the ways that are marked CLUE. They're
 * kept on purpose, since they're what the replacement is measured against. */
#include "kitman.h"

#include <stdio.h>
#include <stdlib.h>
#include <string.h>

static long long byte_total(const char *data, size_t size) {
  long long total = 0;
  for (size_t i = 0; i < size; i++) total += (unsigned char)data[i];
  return total;
}

/* ---- Writing ---- */

/* CLUE: pickers go from one lot's shelf to the next, so each group's rows come together. */
static int picking_order(const void *left, const void *right) {
  const struct kitman_kit *a = left, *b = right;
  int by_lot = strcmp(a->lot, b->lot);
  return by_lot ? by_lot : (a->number > b->number) - (a->number < b->number);
}

/* CLUE: this hides the lot's code, but kits of one lot still share an alias. */
static unsigned long lot_alias(const char *lot) {
  unsigned long hash = 0;
  for (; *lot; lot++) hash = (hash * 131 + (unsigned char)*lot) % 99991;
  return hash + 1;
}

/* Copies text over the start of a line, and leaves the rest of the line as it was. */
static void overlay(char *line, const char *text) {
  for (size_t i = 0; i < KITMAN_COLUMNS && text[i]; i++) {
    line[i] = text[i] >= ' ' && text[i] <= '~' ? text[i] : '?';
  }
}

static char *emit(char *out, const char *line) {
  memcpy(out, line, KITMAN_COLUMNS);
  out[KITMAN_COLUMNS] = '\n';
  return out + KITMAN_LINE;
}

void kitman_write(const char *shipment, const char *site, struct kitman_kit *kits, size_t count,
                  char *out) {
  char line[KITMAN_COLUMNS], text[128], *end = out;

  memset(line, ' ', sizeof line);
  snprintf(text, sizeof text, "H KITMAN1 %-12s %-12s", shipment, site);
  overlay(line, text);
  end = emit(end, line);

  qsort(kits, count, sizeof *kits, picking_order);
  for (size_t i = 0; i < count; i++) {
    const struct kitman_kit *kit = &kits[i];

    /* CLUE: the picker's slip is built in the same line, and the row doesn't cover all of it. */
    snprintf(text, sizeof text, "PICK %08ld %-15.15s %-10.10s", kit->number, kit->lot, kit->group);
    overlay(line, text);

    /* CLUE: each lot has its own expiry. */
    snprintf(text, sizeof text, "K %05zu %08ld L%05lu %08ld ", i + 1, kit->number,
             lot_alias(kit->lot), kit->expiry);
    overlay(line, text);
    end = emit(end, line);
  }

  memset(line, ' ', sizeof line);
  snprintf(text, sizeof text, "T %05zu %010lld", count, byte_total(out, (size_t)(end - out)));
  overlay(line, text);
  emit(end, line);
}

/* ---- Reading ---- */

/* In these pictures, 9 is a digit, x is a name's character or a space, and ? is anything printable.
 * Every other character stands for itself. */
static const char header_picture[] = "H KITMAN1 xxxxxxxxxxxx xxxxxxxxxxxx     \n";
static const char row_picture[] = "K 99999 99999999 L99999 99999999 ???????\n";
static const char trailer_picture[] = "T 99999 9999999999                      \n";

static int fits(char c, char wanted) {
  int is_digit = c >= '0' && c <= '9';
  switch (wanted) {
    case '9': return is_digit;
    case 'x': return is_digit || (c >= 'A' && c <= 'Z') || c == '-' || c == ' ';
    case '?': return c >= ' ' && c <= '~';
    default: return c == wanted;
  }
}

static int matches(const char *line, const char *picture) {
  for (size_t i = 0; i < KITMAN_LINE; i++) {
    if (!fits(line[i], picture[i])) return 0;
  }
  return 1;
}

static long long read_number(const char *digits, size_t width) {
  long long number = 0;
  for (size_t i = 0; i < width; i++) number = number * 10 + (digits[i] - '0');
  return number;
}

/* Returns 0 if the name is blank, or has a space before its end. */
static int read_name(const char *field, char *name) {
  size_t size = KITMAN_NAME;
  while (size > 0 && field[size - 1] == ' ') size--;
  memcpy(name, field, size);
  name[size] = '\0';
  return size > 0 && !strchr(name, ' ');
}

static int is_date(long date) {
  static const int days[] = {31, 28, 31, 30, 31, 30, 31, 31, 30, 31, 30, 31};
  long year = date / 10000, month = date / 100 % 100, day = date % 100;
  int is_leap = year % 4 == 0 && (year % 100 != 0 || year % 400 == 0);
  return month >= 1 && month <= 12 && day >= 1 && day <= days[month - 1] + (month == 2 && is_leap);
}

const char *kitman_read(const char *data, size_t size, struct kitman_header *header,
                        kitman_visitor *visit, void *context, size_t *line) {
  const char *at = data;
  size_t lines = size / KITMAN_LINE, count = 0;

  *line = 1;
  if (lines == 0 || !matches(at, header_picture)) return "expected a header";
  if (!read_name(at + 10, header->shipment) || !read_name(at + 23, header->site)) {
    return "bad shipment or site";
  }

  for (;;) {
    struct kitman_row row = {0};
    at += KITMAN_LINE;
    if (++*line > lines) return "the manifest is cut short";
    if (*at == 'T' && count > 0) break;
    if (!matches(at, row_picture)) return "expected a kit's row";
    if (read_number(at + 2, 5) != (long long)++count) return "the row is out of sequence";
    row.number = (long)read_number(at + 8, 8);
    memcpy(row.alias, at + 17, KITMAN_ALIAS);
    row.expiry = (long)read_number(at + 24, 8);
    memcpy(row.padding, at + 33, KITMAN_PADDING);
    if (!is_date(row.expiry)) return "the expiry isn't a date";
    visit(&row, context);
  }

  if (!matches(at, trailer_picture)) return "bad trailer";
  if (read_number(at + 2, 5) != (long long)count) return "the count of kits is wrong";
  if (read_number(at + 8, 10) != byte_total(data, (size_t)(at - data))) return "the total is wrong";
  ++*line;
  return size == KITMAN_SIZE(count) ? NULL : "there's more after the trailer";
}
