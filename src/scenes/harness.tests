// Runs the real main on a simulated network, disk and clock, and plays on it. The other files in
// this folder each test one subject in that way.
import server/scenarios { close, kill, power_loss, send_sigterm, start, wait, write_bytes }
import ../forecast
import ../game { Game }
import ../main
import ../sample_games { accepts }
import ../view

// ## The server

// An hour is long enough here that none passes unless a test waits for it.
pub const hour = 1m

pub fn flags(hour_length: Duration = hour, seed: Int? = 1) -> List<Text> {
  seed_flag: List<Text> = if seed is some(number) { ["--seed", "{number}"] } else { [] }
  ["--listen", "127.0.0.1:8090", "--hour", "{hour_length}"] + seed_flag
}

// A new game opens at hour 10.
pub fn with_server(
  hour_length: Duration = hour,
  seed: Int? = 1,
  files: [(Str, [u8])] = [],
  scene: fn(),
) {
  settings = flags(hour_length, seed)
  scenarios.run(main.main, settings: settings.map(flag => flag[..]), files: files, scene)
}

// They join at this hour, so they've no news of the earlier ones.
pub fn with_ann_and_bob(at_hour: Int = 10, scene: fn()) {
  with_server(() => {
    if at_hour > 10 { wait_hours(at_hour - 10) }
    for player in ["ann", "bob"] { join(player) }
    scene()
  })
}

// One long wait would move the clock in jumps, and the game would miss some of its hours.
pub fn wait_hours(count: Int) {
  for _ in 0..count { wait(hour) }
  wait(1s)
}

pub type Stop = crash | power_cut | shutdown

pub fn stop_server(stop: Stop) {
  match stop {
    :crash => kill()
    :power_cut => power_loss()
    :shutdown => send_sigterm()
  }
}

// The player had a connection to the server that has stopped.
pub fn start_and_rejoin(player: Str) {
  start([])
  close(player)
  join(player)
}

pub fn restart_and_rejoin(stop: Stop, player: Str) {
  stop_server(stop)
  start_and_rejoin(player)
}

// ## Players

// Each player has a connection, which stays open. They give their own name, unless a test says.
pub fn join(player: Str, name: Str? = none) {
  given = name else player
  expect send(player, given).contains("Welcome to the crew, {given}.")
}

// Returns the reply without news.
pub fn send(player: Str, line: Str) -> Text {
  received = write_bytes(player, "{line}\n", 1s).bytes().utf8_lossy()
  received.lines().filter(each_line => not each_line.starts_with("* ")).join("\n").trim_end()
}

pub fn listen(player: Str) -> Text { write_bytes(player, "", 1s).bytes().utf8_lossy() }

// Lines that cost no hauls. Any 20 in a row leave 20 different maps, so a map tells how many of
// them were played.
pub fn free_lines(count: Size) -> List<Text> {
  List.filled_by(count, at => {
    "set {["b", "c", "shed", "a"][at % 4]}; couple 2 8; uncouple {[2, 3, 4, 5, 8][at % 5]}"
  })
}

// ## What players should see

// The map of a new game, once these lines have been played.
pub fn map_after(lines: [Text]) -> Text {
  var game = Game.new(1)
  for line in lines { expect accepts(edit game, line) }
  view.look(game.yard)
}

pub fn expect_shows(player: Str, game: Game) {
  expect send(player, "look") == view.look(game.yard)
  expect send(player, "tally") == view.tally(game.yard)

  shed = game.yard.shed
  expect send(player, "forecast")
    == view.forecast(shed.docked, forecast.waits(shed), forecast.outlooks(game))
}

pub const goodbye = "The server is stopping. The game is saved.\n\n"
