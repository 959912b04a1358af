// Ranges and remainders that luck can't explain are reported, and evenly mixed boxes aren't.
import server/scenarios { run_command }
import ../main { with_kits }
import ../samples { active, blocked_kits, box_of, kit, placebo, scatter }
import ./helpers { outcome_for, saved, write_command }

test "kits that are numbered by group get manifests too, and exit code 1" with scenarios {
  with_kits(blocked_kits(), () => {
    result = run_command(write_command)
    expect result.exit_code == 1 and result.stdout.contains("Read the report before you send")
    expect saved("out/S-3.man").lines().size == 22
    expect saved("report.txt")
      .contains(`30 of the 30 kits from "00001031" to "00001060" are placebo`)
  })
}

test "a group's own range is reported amid the kit numbers" with scenarios {
  with_kits([], () => {
    (exit_code, found) = outcome_for(box_of("AAAAAAPPPPPPAAAAAA1001", "S-1"))
    expect exit_code == 1
    expect found.contains(`6 of the 6 kits from "00001007" to "00001012" are placebo, against 0 of`)
    expect saved("report.txt").contains("Kit number   possible     possible\n")
  })
}

test "a long stretch of placebo is a CLUE among mixed kits" with scenarios {
  groups = "PPAPPPPPPAAPAAPAPAAPPAPPPAPPPAAAPAPPAPAAAAAPAAPPAPPAPAPPAPPAPAAAAPPAAAAAAPPAAPPP"
    + "PPAPAPPAAAPAAPAPPAAAAAAAAAAPAPAAAAAAPAAAPAPAAAPPPAAPAAPAPPPAAAAAPPAPAAPPPPPPAAPA"
    + "PAPAAPPPPAPPPAAAPAAAPPPPPPPPPPPPPPPPPPPPPPPPPPPPPPPPPPPPPPPPAAPPPAPPAAPAPAPPAAPP"
    + "PPAPAAAAPPPAAAAAAAAPPAAPPAAPPAPAPAAPAAAAPPPAPPPPAAPPAAAPPPPAPAAPAAPPPAPAPAAPAAPP"
    + "PPPAAPPPPAPAPPAPPAAPAAAAAAPAAPPPPAPAPAPAPAPAAAPAAPPPAAAAAAPPPAAPAPPPPPPAAAPPPAAP"
  with_kits([], () => {
    (exit_code, found) = outcome_for(box_of("{groups}1001", "S-1"))
    expect exit_code == 1
    expect found.contains(`40 of the 40 kits from "00001181" to "00001220" are placebo`)
    expect saved("report.txt").contains("Kit number   CLUE         CLUE\n")
  })
}

test "shipments that are numbered by group are a CLUE" with scenarios {
  all = List.filled_by(24, at => {
    n = at + 1
    kit(scatter(n * n), if n <= 12 { placebo() } else { active() }, "S-{n}")
  })

  with_kits([], () => {
    (exit_code, found) = outcome_for(all)
    expect exit_code == 1
    expect found.contains("12 of the 12 kits whose shipment's number is from 1 to 12 are placebo")
    expect saved("report.txt").contains("Shipment     CLUE         CLUE\n")
  })
}

test "even shipments that get more placebo than odd ones are a CLUE" with scenarios {
  boxes = [
    "P1187 A7802 A6158 A1328",
    "P7168 P3183 A1984 P6446",
    "A8639 P6782 A6776 A5569",
    "P9020 P1363 P1992 A1348",
    "A7048 P5114 A8476 A5892",
    "P6243 P3906 P6963 A4035",
    "P6122 A5327 A5921 A7179",
    "P2718 P1441 P3153 A6079",
    "A9192 A4646 P5413 A4910",
    "A6370 P4070 P8130 P2589",
    "A2668 A6275 A6468 P4677",
    "P8183 P3773 P2309 A6516",
    "A4572 A8390 P5433 A4686",
    "P2981 P1555 A9677 P4126",
    "A6163 A4007 P5564 A6572",
    "P2401 A6657 P3124 P7902",
    "A5783 A9493 P5442 A8613",
    "P6674 P7830 A5757 P7877",
    "A7709 A1582 P7770 A3555",
    "P4269 P1076 A8820 P9358",
    "A8116 P4638 A1529 A8482",
    "P9503 A5735 P9910 P6588",
    "A4726 A2115 A5702 P2966",
    "P5006 A1738 P1575 P9393",
    "A4251 A8043 A1808 P1215",
    "P8881 A2979 P3815 P9244",
    "A5913 A4916 P1325 A9601",
    "P9798 P7778 P1872 A2861",
    "A6592 A3054 P5136 A9863",
    "P8818 A2005 P6764 P4617",
    "A4233 A3002 P9759 A2953",
    "P3806 P4923 A5485 P3105",
    "A1122 P8987 A7558 A1818",
    "P5446 A5067 P5400 P9638",
    "A9514 A7930 P1835 A8747",
    "P6293 P1029 P1898 A3078",
    "P1756 A3041 A1816 A2120",
    "P8910 P1540 P2411 A9444",
    "A9226 P9028 A6175 A3572",
    "P6154 P2175 A6755 P7320",
  ]

  all = List.filled_by(40, at => box_of(boxes[at], "S-{101 + at}")).join([])
  with_kits([], () => {
    (exit_code, found) = outcome_for(all)
    expect exit_code == 1
    expect found.contains(
      "60 of the 80 kits whose shipment's number leaves 0 when divided by 2 are placebo"
    )
    expect saved("report.txt").contains("Shipment     CLUE         CLUE\n")
  })
}

test "two boxes that each have 88 active and 88 placebo are clean" with scenarios {
  leeds = "APAPAAPAAPPAAPPAPAAAAPAPAPAAAPPAAPAAAPAAPPAAAPPPPPAPAPAPAPPA"
    + "PAAAAPAAAPAPPPPPPAAAPAPPAAAPAAPPAPAAPAAPPPAPPPAPPAAPPAPPPPAA"
    + "PPAAAAPAPPAPPAAAPPPAPAAPAPPPPPAAAAPAAAPPPPPAPAPPPAPAAPAP"
  oslo = "APPPAAPPPAPAPPAAPAAPPAPPAPPPPAPPPAAPAAPAAAPAAAAAAAAPPAAPAAAP"
    + "APPAAPAAPPAPPAPPAPPAPAPAPAAPPPPPAAAPAPAPPPAAPPPAAAAAAAPPPAPP"
    + "AAAPPPAPPPAPPAPPAPPPPAAPAPAAAPAAPPAPAAAPAAAAPPAPPAAAAPPP"
  all = box_of("{leeds}1001", "S-1", "LEEDS") + box_of("{oslo}2001", "S-2", "OSLO")
  with_kits([], () => { expect outcome_for(all) == (0, "  None found.") })
}
