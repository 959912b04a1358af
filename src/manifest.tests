import ./legacy { Legacy, Row }
import ./samples { date, shipment }

test "a manifest has the old layout, with one alias and blank padding" {
  manifest = Manifest {
    shipment: shipment("S-1"),
    kits: [7, 99_999_999],
    expiry: date("2028-03-31"),
  }

  expect manifest.text()
    == "H KITMAN1 S-1          LEEDS            \n"
      + "K 00001 00000007 L00000 20280331        \n"
      + "K 00002 99999999 L00000 20280331        \n"
      + "T 00002 0000005599                      \n"
}

fn expect_read_back(manifest: Manifest) {
  paper = Legacy.read(manifest.text())
  expect paper.shipment == manifest.shipment
  expect paper.rows == manifest.kits.map(number => {
    Row { number, alias: "L00000", expiry: manifest.expiry, padding: "       " }
  })
}

test "the old reader reads back what was written" (
  to: Shipment,
  first: KitNumber,
  rest: List<KitNumber>,
  expiry: Date,
) {
  expect_read_back(Manifest { shipment: to, kits: [first] + rest, expiry })
}

test "the old reader reads back the largest manifest" {
  expect_read_back(Manifest {
    shipment: Shipment { name: "ZZZZZZZZZZZZ", site: "ZZZZZZZZZZZZ" },
    kits: List.filled_by(99_999, at => 99_999_999 - at),
    expiry: date("9999-12-31"),
  })
}
