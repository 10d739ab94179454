// A playlist editor and a report, each of which works on part of a list.
import weave

data Song { title: Text, is_played: Bool = false }
data Sale { customer: Text, amount: Int }

// Songs that have been played stay where they are.
fn sort_unplayed() {
  songs = [
    Song { title: "Waterloo" },
    Song { title: "Jolene", is_played: true },
    Song { title: "Respect" },
    Song { title: "Africa", is_played: true },
    Song { title: "Heroes" },
  ]

  playlist = weave.select(songs)
    .matching(song => not song.is_played)
    .apply(unplayed => unplayed.sorted_by(song => song.title))

  Console.print("Playlist, with the unplayed songs sorted:")
  for song in playlist.items {
    Console.print("  {song.title}{if song.is_played { " (played)" } else { "" }}")
  }
}

fn running_totals(sales: [Sale]) -> List<Sale> {
  var total = 0
  sales.map(sale => {
    total += sale.amount
    Sale { ..sale, amount: total }
  })
}

fn with_total(sales: [Sale]) -> List<Sale> {
  sales + [Sale { customer: "{sales[0].customer} total", amount: sales.sum(sale => sale.amount) }]
}

fn merged(sales: [Sale]) -> List<Sale> {
  [Sale { ..sales[0], amount: sales.sum(sale => sale.amount) }]
}

fn print_report(title: Str, report: weave.Woven<Sale>) {
  Console.print(title)
  for at, sale in report.items {
    origin = match report.origins[at] {
      :kept(place) => "row {place}, left alone"
      :made(place, group, output) =>
        "output {output} for {report.groups[group].keys.join(" / ")}, at row {place}"
    }

    Console.print("  {sale.customer.pad_end(9)} {"{sale.amount}".pad_start(3)}  ({origin})")
  }
}

fn report_sales() {
  sales = [
    Sale { customer: "ann", amount: 10 },
    Sale { customer: "bo", amount: 5 },
    Sale { customer: "ann", amount: -3 },
    Sale { customer: "ann", amount: 20 },
    Sale { customer: "bo", amount: 7 },
  ]

  by_customer = weave.select(sales).group_by(sale => sale.customer)
  print_report("Running totals:", by_customer.apply(running_totals))

  purchases = by_customer.matching(sale => sale.amount > 0)
  print_report("Totals without refunds:", purchases.apply(with_total, grow: :last))

  print_report(
    "Each customer's first two sales merged:",
    by_customer.range(0, 2).apply(merged, close: :last),
  )

  // With no policy, the extra row is refused.
  _ = purchases.apply(with_total) catch mismatch {
    Console.print("A strict call: {mismatch}")
    return
  }
}

fn main() {
  sort_unplayed()
  report_sales()
}
