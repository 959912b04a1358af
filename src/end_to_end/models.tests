// Slow, plain models that several of these tests use. They share no code with the program.
import time { Date }
import ../kits { Kit, ListedShipment }

// Works out each manifest from the format's description, with none of the program's code.
pub fn model_folder(all: [Kit], expiry: Date) -> Map<Text, Text> {
  digits = "{expiry}".replace("-", "")
  Map.of(all, first => {
    to = first.shipment
    numbers = all.filter(each => each.shipment.name == to.name).map(each => each.number).sorted()
    var text = "H KITMAN1 {to.name.pad_end(12)} {to.site}".pad_end(40) + "\n"
    for at, number in numbers {
      text += "K {(at + 1).zero_pad(5)} {number.zero_pad(8)} L00000 {digits}".pad_end(40) + "\n"
    }

    total = text.bytes.sum(byte => Int(byte))
    text += "T {numbers.size.zero_pad(5)} {total.zero_pad(10)}".pad_end(40) + "\n"
    ("{to.name}.man", text)
  })
}

pub fn model_lines_for(
  title: Str,
  loads: [List<Kit>],
  name_of: fn(ListedShipment) -> Text,
) -> List<Text> {
  loads
    .filter(load => load.size >= 2 and group_names(load).size == 1)
    .map(load => (name_of(load[0].shipment), group_names(load)[0], load.size))
    .sorted()
    .map(((name, group, kits)) => "    {title} {name} has only {group}: {kits} kits.")
}

pub fn group_names(all: [Kit]) -> List<Text> {
  Set.of(all.map(each => each.assignment.group.lower_ascii())).keys()
}

pub fn cut_by_hand(name: Str) -> Text { name[..min(name.size, 12)] }

pub fn as_shown(listed: Kit) -> Kit {
  to = listed.shipment
  Kit { ..listed, shipment: ListedShipment { name: to.name, site: cut_by_hand(to.site) } }
}
