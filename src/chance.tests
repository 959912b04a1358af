fn is_close(a: F64, b: F64) -> Bool { (a - b).abs() <= 1e-9 * b.abs() }

test "Fisher's lady tasting tea" {
  all_four = Overlap { total: 8, members: 4, matches: 4, hits: 4 }
  expect is_close(all_four.ln_chance_of_at_least().exp(), 1.0 / 70.0)
  expect is_close(Overlap { ..all_four, hits: 3 }.ln_chance_of_at_least().exp(), 17.0 / 70.0)
}

test "the chance is the share of all possible draws that do as well" {
  total = each(2..=9)
  for members in 1..total {
    for matches in 1..total {
      // A draw is a set of bits, and the group is the lowest bits.
      draws =
        List.filled_by(1 << total, bits => u64(bits)).filter(bits => bits.count_ones() == matches)
      for hits in 1..=min(members, matches) {
        if hits * total <= matches * members { continue }
        as_good = draws.count(bits => (bits % u64(1 << members)).count_ones() >= hits)
        chance = Overlap { total, members, matches, hits }.ln_chance_of_at_least().exp()
        expect is_close(chance, F64(as_good) / F64(draws.size))
      }
    }
  }
}

// The expected values were worked out with exact integers.
test "large counts keep their precision" {
  slight = Overlap { total: 20_000, members: 10_000, matches: 10_000, hits: 5100 }
  expect is_close(slight.ln_chance_of_at_least(), -6.014251677)
  expect is_close(Overlap { ..slight, hits: 10_000 }.ln_chance_of_at_least(), -13857.76606357)
}
