// Players who want the same thing at the same moment. news.tests and crewmates.tests each have a
// race of their own.
import tasks
import server/scenarios { checkpoint, wait }
import ../game { Game }
import ../sample_games { accepts }
import ../view
import ./harness { hour, join, send, with_ann_and_bob, with_server }

with scenarios

test "when two players want the last room in a spur, one gets it and the other moves nothing" {
  with_ann_and_bob(() => {
    expect send("ann", "feed east; push c").contains("Hauls: 10 of 12.")

    replies = simulate(
      only: [],
      () => tasks.all(
        () => send("ann", "feed east; push c"),
        () => send("bob", "feed west; push c"),
      ),
    )
    expect replies.0.contains("spur c is full") != replies.1.contains("spur c is full")
    expect send("ann", "look").contains("Hauls: 8 of 12.")
  })
}

test "when two players decline the same truck at once, the crew pays once" {
  with_ann_and_bob(at_hour: 14, () => {
    replies =
      simulate(only: [], () => tasks.map(["ann", "bob"], player => send(player, "decline 5")))
    expect replies.count(reply => reply.starts_with("Declined truck 5.")) == 1
    expect replies.has("No: can't decline 5, as truck 5 isn't on the road. Nothing moved.")
    expect send("ann", "look").contains("Hauls: 10 of 12.")
  })
}

test "when two players fetch the same bunch at once, the crew pays once" {
  with_ann_and_bob(() => {
    replies = simulate(only: [], () => tasks.map(["ann", "bob"], player => send(player, "fetch 2")))
    expect replies.count(reply => reply.starts_with("Hauled 02Lt from east to main.")) == 1
    expect replies.has("No: can't fetch 2, as it's already on main. Nothing moved.")
    expect send("ann", "look").contains("Hauls: 11 of 12.")
  })
}

test "lines that race each other and the clock are played whole, in some order" {
  lines = ["feed east; push b", "feed west; push c", "feed east; push a; pull a"]
  players = ["ann", "bob", "cy"]
  with_server(() => {
    since = checkpoint()
    for player in players { join(player) }
    wait(hour - Duration.from_ms(checkpoint().at - since.at))
    replies = simulate(only: [], () => tasks.map_index(3, at => send(players[at], lines[at])))
    wait(1s)
    seen = send("ann", "look")

    // Turn 3 is the hour's.
    expect orders_of([0, 1, 2, 3]).any(order => {
      var game = Game.new(1)
      for turn in order {
        if turn == 3 {
          _ = game.pass_hour()
        } else if not (accepts(edit game, lines[turn])
            and replies[turn].ends_with(view.look(game.yard))) {
          return false
        }
      }

      seen == view.look(game.yard)
    })
  })
}

fn orders_of(turns: [Int]) -> List<List<Int>> {
  if turns.is_empty() { return [[]] }
  turns.flat_map(
    first => orders_of(turns.filter(turn => turn != first)).map(rest => [first] + rest)
  )
}
