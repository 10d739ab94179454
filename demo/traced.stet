// A playlist editor and a report whose functions drop, repeat and merge items.
import weave { Output }

data Song { title: Text, is_played: Bool = false, plays_wanted: Size = 1 }
data Sale { customer: Text, amount: Int }

// A song that isn't wanted is dropped, and one that's wanted twice is repeated.
fn as_wanted(songs: [Song]) -> List<Output<Song>> {
  var outputs = List<Output<Song>>()
  for at, song in songs {
    for _ in 0..song.plays_wanted { outputs.push(Output { item: song, sources: [at] }) }
  }

  outputs
}

fn edit_unplayed() {
  songs = [
    Song { title: "Waterloo", plays_wanted: 2 },
    Song { title: "Jolene", is_played: true },
    Song { title: "Respect", plays_wanted: 0 },
    Song { title: "Africa", is_played: true },
    Song { title: "Heroes" },
  ]

  playlist = weave.select(songs)
    .matching(song => not song.is_played)
    .apply_traced(as_wanted, may_close: true, may_grow: true)

  Console.print("Playlist, with Waterloo repeated and Respect dropped:")
  for song in playlist.items {
    Console.print("  {song.title}{if song.is_played { " (played)" } else { "" }}")
  }
}

fn with_total(sales: [Sale]) -> List<Output<Sale>> {
  total = Sale { customer: "{sales[0].customer} total", amount: sales.sum(sale => sale.amount) }
  rows = List.filled_by(sales.size, at => Output { item: sales[at], sources: [at] })
  rows + [Output { item: total, sources: List.filled_by(sales.size, at => at) }]
}

fn report_sales() {
  sales = [
    Sale { customer: "ann", amount: 10 },
    Sale { customer: "bo", amount: 5 },
    Sale { customer: "ann", amount: 3 },
    Sale { customer: "bo", amount: 7 },
    Sale { customer: "ann", amount: 20 },
  ]

  by_customer = weave.select(sales).group_by(sale => sale.customer)
  report = by_customer.apply_traced(with_total, may_grow: true)
  Console.print("Totals, and the rows that made them:")
  for at, sale in report.items {
    amount = "{sale.amount}".pad_start(3)
    Console.print("  {sale.customer.pad_end(9)} {amount}  from rows {report.sources[at]}")
  }

  // By default, the total may not share the last row's place.
  _ = by_customer.apply_traced(with_total) catch failure {
    Console.print("A strict call: {failure}")
    return
  }
}

fn main() {
  edit_unplayed()
  report_sales()
}
