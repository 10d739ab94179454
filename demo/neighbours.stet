// Drops songs along with their introductions, and refunds a payment along with its fee.
import weave

data Track { title: Text, is_live: Bool = false }
data Row { label: Text, amount: Int, is_disputed: Bool = false }

fn drop_live_songs() {
  tracks = [
    Track { title: "Introducing Waterloo" },
    Track { title: "Waterloo", is_live: true },
    Track { title: "Jolene" },
    Track { title: "Introducing Heroes" },
    Track { title: "Heroes" },
  ]

  playlist =
    weave.select(tracks).matching(track => track.is_live, before: 1).apply(_ => [], close: :last)

  Console.print("Playlist, without the live song and its introduction:")
  for track in playlist.items { Console.print("  {track.title}") }
}

fn refund_disputes() {
  rows = [
    Row { label: "hotel", amount: 120, is_disputed: true },
    Row { label: "fee", amount: 3 },
    Row { label: "train", amount: 45 },
    Row { label: "fee", amount: 1 },
  ]

  statement = weave.select(rows)
    .matching(row => row.is_disputed, after: 1)
    .apply(part => part.map(row => Row { ..row, amount: 0 }))

  Console.print("Statement, with the disputed payment and its fee refunded:")
  for row in statement.items { Console.print("  {row.label} {row.amount}") }
}

fn main() {
  drop_live_songs()
  refund_disputes()
}
