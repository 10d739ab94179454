#!/bin/sh
# Releases a program that says `must not panic`, as a user would. It needs a project of its own,
# since a program checks a package's generic code again for its own types and closures.
. test/new-project.inc

cat > src/main.stet <<'END'
must not panic

import me/weave
import random

data Song { title: Text, artist: Text, is_played: Bool = false }
data TooLong {}

fn reverse_evens(numbers: [Int]) -> List<Int> {
  weave.select(numbers).matching(n => n % 2 == 0).apply(part => part.reversed()).items
}

// The function keeps state.
fn shuffle_unplayed(songs: [Song]) -> List<Song> {
  var generator = random.new(1)
  woven = weave.select(songs).matching(song => not song.is_played).apply(part => {
    var order = part
    generator.shuffle(edit order)
    order
  })

  woven.items
}

// Each artist's second song goes, and the first takes its place.
fn places_left(songs: [Song]) -> List<Size> {
  rows = weave.numbered(songs)
  pairs = weave.select(rows).group_by(row => row.item.artist).range(0, 2)
  pairs.apply(part => part.first_items(1), close: :first).items.map(row => row.place)
}

// The test and the key keep state, and the function may fail.
fn reverse_alternate(numbers: [Int]) -> List<Int> {
  var is_turn = false
  chosen = weave.select(numbers).matching(_ => {
    is_turn = not is_turn
    is_turn
  })

  teams = chosen.group_by(_ => {
    is_turn = not is_turn
    is_turn
  })

  teams.apply(part => if part.size > 5 { fail TooLong {} } else { part.reversed() }).items
}

fn odd_ones_out(numbers: [Int]) -> List<Int> {
  traced = weave.select(numbers).range(1).apply_traced(part => {
    evens = weave.numbered(part).filter(row => row.item % 2 == 0)
    evens.map(row => weave.Output { item: row.item, sources: [row.place] })
  }, may_close: true)

  traced.items
}

// The traced function keeps state, may fail, and may name any source.
fn picked(songs: [Song], take picks: List<Int>) -> Text {
  traced = weave.select(songs).group_by(song => song.artist).apply_traced(part => {
    source = picks.pop() else fail TooLong {}
    part.first_items(1).map(song => weave.Output { item: song, sources: [source] })
  }, may_close: true) catch weave.TraceFailure(failure) { return "{failure}" }

  "{traced.sources}"
}

// The counts may be any numbers, and the second test keeps state.
fn reverse_near(numbers: [Int], before: Int, after: Int) -> List<Int> {
  var is_first = true
  near = weave.select(numbers)
    .matching(n => n > 9, before, after)
    .matching(_ => replace(edit is_first, false), before, after)

  near.apply(part => part.reversed()).items
}

fn main() {
  songs = [
    Song { title: "Waterloo", artist: "ABBA" },
    Song { title: "Jolene", artist: "Dolly Parton", is_played: true },
    Song { title: "Fernando", artist: "ABBA" },
  ]

  Console.print("{reverse_evens([8, 7, 4, 3, 6, 1])}")
  Console.print("{shuffle_unplayed(songs).map(song => song.is_played)}")
  Console.print("{places_left(songs)}")
  Console.print("{reverse_alternate([0, 1, 2, 3, 4, 5, 6, 7])}")
  Console.print("{odd_ones_out([1, 2, 3, 4])}")
  Console.print(picked(songs, [0, 1]))
  Console.print(picked(songs, [-1, 1]))
  Console.print("{reverse_near([1, 2, 30, 4, 5], 1, Int.max_value())}")
  _ = weave.select(songs).group_by(song => song.artist).apply(_ => []) catch mismatch {
    Console.print("{mismatch}")
    return
  }
}
END

# A guard that only claims rule out might pass here, and still stop a program with other closures.
if grep "unproved guard" added.txt; then exit 1; fi

stet release
out/main > printed.txt
diff - printed.txt <<'END'
[6, 7, 4, 3, 8, 1]
[false, true, false]
[1, 0]
[4, 1, 6, 3, 0, 5, 2, 7]
[1, 2, 4]
[[1], [2]]
group "Dolly Parton" has 1 item, but output 0 names item -1
[1, 5, 4, 30, 2]
group "ABBA" has 2 items, but the function returned 0
END
