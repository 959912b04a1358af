// Answers the port in legacy.stet with the old module. The types there keep every value within its
// columns and free of zero bytes.
// files: legacy
// cc: -Ilegacy legacy/kitman.c
#include "kitman.h"
#include "stet.h"

static Text legacy_write(Shipment shipment, KitList kits) {
  struct kitman_kit *old_kits = stet_allocate(kits.size * sizeof *old_kits);
  for (size_t i = 0; i < kits.size; i++) {
    Assignment assignment = kits.data[i].assignment;
    TimeDate expiry = assignment.expiry;
    old_kits[i] = (struct kitman_kit){
        .number = kits.data[i].number,
        .group = assignment.group.data,
        .lot = assignment.lot.data,
        .expiry = expiry.year * 10000 + expiry.month * 100 + expiry.day,
    };
  }

  char *manifest = stet_allocate(KITMAN_SIZE(kits.size));
  kitman_write(shipment.name.data, shipment.site.data, old_kits, kits.size, manifest);
  return (Text){manifest, KITMAN_SIZE(kits.size)};
}

static void add_row(const struct kitman_row *row, void *context) {
  RowList *rows = context;
  stet_push(rows, (Row){
      .number = row->number,
      .alias = stet_string(row->alias),
      .expiry = {row->expiry / 10000, row->expiry / 100 % 100, row->expiry % 100},
      .padding = stet_string(row->padding),
  });
}

static StetOutcome legacy_read(Bytes manifest, StetOutcome ok(Paper result)) {
  struct kitman_header header;
  RowList rows = {0};
  size_t line;
  const char *reason =
      kitman_read((const char *)manifest.data, manifest.size, &header, add_row, &rows, &line);
  if (reason) return fail_with_Rejected((Rejected){.line = line, .reason = stet_string(reason)});

  Shipment shipment = {stet_string(header.shipment), stet_string(header.site)};
  return ok((Paper){shipment, rows});
}
