/* KITMAN: the depot's old writer and reader of kit manifests.
 *
 * A manifest is a header, a row for each kit and a trailer. Each is 40 columns of printable ASCII
 * and a line feed.
 *
 *   0         1         2         3
 *   0123456789012345678901234567890123456789
 *   H KITMAN1 SHIPMENT---- SITE--------
 *   K ROW-- KIT----- ALIAS- YYYYMMDD PADDING
 *   T COUNT TOTAL-----
 *
 * Numbers have leading zeros, and rows count from 1. Names are capitals, digits and hyphens, with
 * spaces after them. A row's padding means nothing. TOTAL is the sum of all the bytes before the
 * trailer.
 */
#ifndef KITMAN_H
#define KITMAN_H

#include <stddef.h>

#define KITMAN_COLUMNS 40
#define KITMAN_LINE (KITMAN_COLUMNS + 1)
#define KITMAN_NAME 12
#define KITMAN_ALIAS 6
#define KITMAN_PADDING 7
#define KITMAN_MAX_KITS 99999

/* The size in bytes of a manifest of this many kits. */
#define KITMAN_SIZE(kits) (((size_t)(kits) + 2) * KITMAN_LINE)

struct kitman_kit {
  long number; /* at most 8 digits */
  const char *group;
  const char *lot;
  long expiry; /* YYYYMMDD */
};

/* Writes KITMAN_SIZE(count) bytes to out, and leaves the kits in picking order. The names have to
 * fit their columns, and count has to be from 1 to KITMAN_MAX_KITS. */
void kitman_write(const char *shipment, const char *site, struct kitman_kit *kits, size_t count,
                  char *out);

struct kitman_header {
  char shipment[KITMAN_NAME + 1];
  char site[KITMAN_NAME + 1];
};

struct kitman_row {
  long number;
  char alias[KITMAN_ALIAS + 1];
  long expiry; /* YYYYMMDD */
  char padding[KITMAN_PADDING + 1];
};

typedef void kitman_visitor(const struct kitman_row *row, void *context);

/* Fills in the header and calls visit for each row. Returns NULL if the manifest is good. Otherwise
 * returns what's wrong, with its line number in *line, and the rows so far should be discarded. */
const char *kitman_read(const char *data, size_t size, struct kitman_header *header,
                        kitman_visitor *visit, void *context, size_t *line);

#endif
