// Namesakes are sites whose names begin with the same 12 characters. None can hide behind another.
import server/scenarios { CommandResult, run_command, write_file }
import ../kits { FullName, Kit }
import ../main { with_example, with_kits }
import ../samples { Parcel, Parcels, box_of, csv_of, example_kits, scattered_kits }
import ./helpers {
  audit_folders, clean, findings, one_group_lines, outcome_for, resupplied, saved, warning,
  write_command, write_kits,
}
import ./models { as_shown, cut_by_hand, group_names, model_lines_for }

// Manifests show all three of these as ROYAL-INFIRM.
const hull: FullName = "ROYAL-INFIRMARY-HULL"
const perth: FullName = "ROYAL-INFIRMARY-PERTH"
const royal: FullName = "ROYAL-INFIRM"

test "a site of one group isn't hidden by another that's shown alike" with scenarios {
  other = each(perth, royal)
  gone = example_kits() + box_of("P987", "S-987", hull) + box_of("A994", "S-994", other)
  all = gone + box_of("P1031", "S-1031", hull)
  found = "  Site\n    Site ROYAL-INFIRMARY-HULL has only placebo: 2 kits.\n"
    + "    Remedy: send a mix of the groups in each shipment."
  with_example(() => {
    expect write_kits(all, "--out whole")
      == CommandResult { exit_code: 1, stdout: "Wrote 5 manifests of 27 kits.\n{warning}" }
    expect findings(saved("report.txt"), "Remaining clues") == found
    expect audit_folders(["whole"]) == (1, found)

    // An audit still counts only the kits that it's given.
    expect write_kits(gone, "--out first").exit_code == 0
    expect write_kits(all, "--sent first --out next")
      == resupplied("4 manifests of 26 kits", "1 manifest of 1 kit", is_clean: false)
    expect findings(saved("report.txt"), "Remaining clues") == found
    expect audit_folders(["first"]) == (0, "  None found.")
  })
}

test "sites that are shown alike are clean if each gets a mix" with scenarios {
  more = box_of("P987", "S-987", hull)
    + box_of("A994", "S-994", perth)
    + box_of("A1031", "S-1031", hull)
    + box_of("P1040", "S-1040", perth)
  with_example(() => {
    expect write_kits(example_kits() + more)
      == CommandResult { stdout: "Wrote 6 manifests of 28 kits.\n{clean}" }
  })
}

test "a site is counted across runs, though its name was cut by hand in the first" with scenarios {
  gone = example_kits() + box_of("P994", "S-994", royal)
  with_example(() => {
    expect write_kits(gone, "--out first").exit_code == 0
    expect write_kits(gone + box_of("P1031", "S-1031", hull), "--sent first --out next")
      == resupplied("3 manifests of 25 kits", "1 manifest of 1 kit", is_clean: false)
    expect one_group_lines(findings(saved("report.txt"), "Remaining clues"))
      == ["    Site ROYAL-INFIRM has only placebo: 2 kits."]
  })
}

// Works out the lines about sites of one group, with none of the program's code.
fn model_site_lines(sent: [Kit], listed: [Kit]) -> List<Text> {
  if group_names(sent).size == 1 { return [] }
  var loads = List<List<Kit>>()
  for name, together in sent.group_by(each => cut_by_hand(each.shipment.site)) {
    apart = together.group_by(each => each.shipment.site).values()
    alike = Set.of(listed.map(each => each.shipment.site).filter(site => cut_by_hand(site) == name))
    if alike.size > 1 { loads += apart }
    if alike.size == 1 or apart.size > 1 { loads.push(together.map(each => as_shown(each))) }
  }

  model_lines_for("Site", loads, to => to.site)
}

fn royals_cut(text: Str) -> Text { text.replace("ARY-HULL", "").replace("ARY-PERTH", "") }

test "sites that are shown alike are counted together and apart" (parcels: Parcels, unsent: Parcel)
    with scenarios {
  sites: List<FullName> = [perth, royal, "YORK", hull]
  all = parcels + [unsent]
  boxes =
    scattered_kits(List.filled_by(all.size, at => all[at].sent_as("S-{at}", sites[all[at].site])))
  sent = boxes[..parcels.size].join([])
  expected = model_site_lines(sent, sent)
  with_kits(sent, () => {
    result = run_command(write_command)
    written = findings(saved("report.txt"), "Remaining clues")
    expect one_group_lines(written).filter(line => line.starts_with("    Site")) == expected
    if not expected.is_empty() { expect result.exit_code == 1 }

    // A kit that's only in the list makes no difference, except that a site may need its full name.
    write_file("list.csv", csv_of(boxes.join([])))
    (exit_code, audited) = audit_folders(["out"])
    expect (exit_code, royals_cut(audited)) == (result.exit_code, royals_cut(written))
    expect one_group_lines(audited).filter(line => line.starts_with("    Site"))
      == model_site_lines(sent, boxes.join([]))
  })
}

test "sites that begin alike are a CLUE if one gets mostly placebo, as with short names"
    with scenarios {
  boxes = [
    "PERTH A2134 P4106 A4561 A5164",
    "PERTH P4565 A5377 A5847 A7769",
    "PERTH P3352 A4912 A6276 A8906",
    "HULL P2989 P3017 P8604 A9686",
    "PERTH A1737 A3780 A5178 P6135",
    "PERTH A1378 A5392 A6033 P8855",
    "HULL P1594 P2454 P9377 A9667",
    "PERTH P2407 A2490 A4002 A7935",
    "HULL P1460 A5295 P6334 P7131",
    "HULL P2885 P5661 A5905 P8895",
    "HULL P3945 P5095 A7450 P8440",
    "PERTH A4806 A6158 A9447 P9815",
    "PERTH A1112 A1481 P6430 A6485",
    "HULL P3631 P4854 P7763 A7803",
    "HULL P3232 A3401 P4263 P5380",
    "HULL A2001 P2636 P2748 P4904",
    "PERTH P2277 A7220 A8147 A8960",
    "PERTH P1602 A3252 A4066 A5237",
    "PERTH A3822 A4287 P6905 A7270",
    "PERTH A2952 P5501 A6223 A9918",
    "HULL P1384 A1417 P2987 P6594",
    "PERTH A1591 P6515 A6843 A8411",
    "PERTH A1751 A4761 P4846 A8657",
    "PERTH P3054 A4442 A7404 A9027",
    "PERTH A2587 A5111 A9642 P9645",
    "HULL P2570 P3446 P3663 A9158",
    "HULL P1080 P2689 A3351 P8758",
    "PERTH A2517 A2932 A5328 P5780",
    "HULL P2364 P7149 P7852 A9197",
    "HULL A4049 P8258 P8921 P9474",
    "HULL A3135 P4677 P7961 P7977",
    "HULL P2267 P3956 A4966 P6312",
    "HULL P5143 A6739 P7020 P7498",
    "HULL P3558 A7570 P8925 P9472",
    "PERTH A4371 A7855 P8668 A8857",
    "HULL P1726 P4866 P7368 A9637",
    "PERTH A1454 A2185 P7557 A8885",
    "PERTH A2249 A2843 A8087 P8183",
    "HULL P2504 P2626 A3935 P7156",
    "HULL P2779 P6216 P7167 A9715",
  ]

  start = each("ROYAL-INFIRMARY-", "RI-")
  all = List.filled_by(40, at => {
    (site, some(box)) = boxes[at].cut(' ') else panic("a box has kits")
    box_of(box, "S-{101 + at}", "{start}{site}")
  })

  with_kits([], () => {
    expect outcome_for(all.join([]))
      == (
        1,
        """
            Site
              60 of the 80 kits with "{start}PERTH" are active, against 20 of the other 80.
              60 of the 80 kits with "{start}HULL" are placebo, against 20 of the other 80.
              Remedy: send a mix of the groups in each shipment.
          """,
      )
    expect saved("report.txt").contains("Site         CLUE         CLUE\n")
  })
}
