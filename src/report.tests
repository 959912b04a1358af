import ./grouping { Group }
import ./kits { Assignment }
import ./samples { active, date, kit, list_of, paper_of, placebo }
import ./separation { Finding, Pattern }

fn audit_with(take found: List<Clue>) -> Audit {
  Audit {
    groups: [Group { name: "active", kits: 30 }, Group { name: "placebo", kits: 20 }],
    clues: found,
    unmixed: [],
    in_turns: [],
  }
}

fn clue(field: Field, take pattern: Pattern, is_beyond_luck: Bool = true) -> Clue {
  overlap = Overlap { total: 50, members: 20, matches: 19, hits: 18 }
  Clue { field, finding: Finding { group: 1, pattern, overlap, is_beyond_luck } }
}

test "a report compares the writers, and gives each clue's counts and remedy" {
  list = list_of([kit(1, active()), kit(2, placebo())])
  before = audit_with([clue(:padding, :value("cebo   "))])
  after = audit_with([clue(:kit_number, :from("00001031"), is_beyond_luck: false)])
  expect of_write(before, after, date("2028-03-01"), list.shelf_life(), none) == """
    PRIVATE: this report unblinds the trial. Don't send it to a site.

    50 kits: 30 active, 20 placebo

    Field        Old writer   New manifests
    Shipment     none found   none found
    Site         none found   none found
    Kit count    none found   none found
    Row          none found   none found
    Kit number   none found   possible
    Lot alias    none found   none found
    Expiry       none found   none found
    Padding      CLUE         none found

    Remaining clues
      Kit number
        18 of the 19 kits from "00001031" on are placebo, against 2 of the other 31. It may be luck.
        Remedy: relabel the kits with numbers that are drawn at random.

    Expiry
      Every row says 2028-03-01, which takes up to 213 days off a kit's shelf life.
      The first to expire is lot PB-0417, on 2028-03-31.

    What the old writer would have shown
      Padding
        18 of the 19 kits with "cebo" are placebo, against 2 of the other 31.
        Remedy: use the new writer, with the same --expiry for each run.

    These tests try one field at a time, and can miss a pattern, most of all among few kits.

    """
}

test "shipments and sites of one group follow the field's other clues, and leave a CLUE" {
  audit = Audit {
    ..audit_with([clue(:shipment, :value("S-2")), clue(:padding, :value("cebo"))]),
    unmixed: [
      Unmixed { field: :shipment, name: "S-1", group: "active", kits: 2 },
      Unmixed { field: :shipment, name: "S-3", group: "placebo", kits: 2 },
      Unmixed { field: :site, name: "YORK", group: "active", kits: 2 },
    ],
  }

  expect verdict(audit, :shipment) == "CLUE" and verdict(audit, :site) == "possible"
  expect section("Clues", audit) == """
    Clues
      Shipment
        18 of the 19 kits with "S-2" are placebo, against 2 of the other 31.
        Shipment S-1 has only active: 2 kits.
        Shipment S-3 has only placebo: 2 kits.
        Remedy: send a mix of the groups in each shipment.
      Site
        Site YORK has only active: 2 kits.
        Remedy: send a mix of the groups in each shipment.
      Padding
        18 of the 19 kits with "cebo" are placebo, against 2 of the other 31.
        Remedy: use the new writer, with the same --expiry for each run.

    """
}

test "boxes in turns follow Row's other clues, and leave a CLUE" {
  audit = Audit {
    ..audit_with([clue(:row, :up_to("00019"))]),
    in_turns: [InTurns { shipment: "S-1", first: "active", second: "placebo", kits: 1200 }],
  }

  expect verdict(audit, :row) == "CLUE" and verdict(audit, :shipment) == "none found"
  expect section("Clues", audit) == """
    Clues
      Row
        18 of the 19 kits up to "00019" are placebo, against 2 of the other 31.
        Shipment S-1 has active and placebo in turns: 1,200 kits.
        Remedy: list the kits by number, and number them at random.

    """
}

fn words(take pattern: Pattern) -> Text { describe(clue(:row, pattern), audit_with([])) }

test "each pattern has its words" {
  expect words(:up_to("00019")).contains(`kits up to "00019" are placebo`)
  expect words(:remainder(2, 1)).contains("kits whose number leaves 1 when divided by 2 are")
  expect words(:character(0, '7')).contains(`kits with "7" as character 1 are`)
  expect words(:own_values(3)).contains("kits with one of 3 values are")
  expect words(:neighbors)
    == "In this order, the placebo kits come in 2 runs. Mixed kits would make about 12."
  expect words(:bunched) == "The placebo kits are bunched in some values, or in neighboring ones."
}

test "a report on one group says that nothing was tested, and warns of its own expiry" {
  alone = Audit {
    groups: [Group { name: "placebo", kits: 1 }],
    clues: [],
    unmixed: [],
    in_turns: [],
  }

  shelf_life = list_of([kit(1, placebo())]).shelf_life()
  text = of_write(alone, alone, date("2028-03-31"), shelf_life, none)
  expect text.contains("Expiry       untested     untested\n")
  expect text.contains("Remaining clues\n  Nothing could be tested")
  expect text.contains("that date can show which lot was sent")
}

test "a resupply's report covers the whole trial, but its note on expiry only the new kits" {
  follow_on = FollowOn { sent_dates: [date("2028-03-31")], alone: none }
  shelf_life = list_of([kit(2, active(), "S-2")]).shelf_life()
  before = audit_with([clue(:padding, :value("cebo   "))])
  after = audit_with([])
  expect of_write(before, after, date("2028-03-31"), shelf_life, follow_on) == """
    PRIVATE: this report unblinds the trial. Don't send it to a site.

    50 kits: 30 active, 20 placebo

    Field        Old writer   Sent and new manifests
    Shipment     none found   none found
    Site         none found   none found
    Kit count    none found   none found
    Row          none found   none found
    Kit number   none found   none found
    Lot alias    none found   none found
    Expiry       none found   none found
    Padding      CLUE         none found

    Remaining clues, in the sent and new manifests together
      None found.

    Clues in the new manifests alone
      There were too few new kits for this test, which needs 10.

    Expiry
      Every new row says 2028-03-31, which takes up to 183 days off a new kit's shelf life.
      The first of the new kits to expire is lot AX-2291, on 2028-09-30.

    What the old writer would have shown
      Padding
        18 of the 19 kits with "cebo" are placebo, against 2 of the other 31.
        Remedy: use the new writer, with the same --expiry for each run.

    These tests try one field at a time, and can miss a pattern, most of all among few kits.

    """
}

// The note on expiry for one new kit of a fresh lot, after the old writer has sent both groups.
fn resupply_expiry_note(printed: Date) -> Text {
  sent = [paper_of([kit(1, active()), kit(2, placebo()), kit(3, placebo())])]
  follow_on = FollowOn { sent_dates: resupply.dates_on(sent), alone: none }
  fresh = Assignment { ..placebo(), lot: "PB-0533", expiry: date("2028-06-30") }
  shelf_life = list_of([kit(4, fresh, "S-2")]).shelf_life()
  text = of_write(audit_with([]), audit_with([]), printed, shelf_life, follow_on)
  note = text.split_text("\n\n").first_where(part => part.starts_with("Expiry"))
  "{note else panic("there's no note")}\n"
}

test "a resupply's note on expiry gives the trial's other dates, and warns of a lot's own" {
  expect resupply_expiry_note(date("2028-03-31")) == """
    Expiry
      Every new row says 2028-03-31, which takes up to 91 days off a new kit's shelf life.
      The first of the new kits to expire is lot PB-0533, on 2028-06-30.
      2028-03-31 isn't the only date in the trial: sent rows say 2028-09-30.

    """
  expect resupply_expiry_note(date("2028-06-30")) == """
    Expiry
      Every new row says 2028-06-30, which takes up to 0 days off a new kit's shelf life.
      The first of the new kits to expire is lot PB-0533, on 2028-06-30.
      2028-06-30 isn't the only date in the trial: sent rows say 2028-03-31, 2028-09-30.
      Beside the sent manifests, the new date can show which lot was sent.

    """
}
