// The latest news for the crew, numbered from 1. Each connection keeps its own place in it, so a
// slow reader holds up nobody and costs no memory.
import server/store
import ./wording

const max_items = 200

pub type News { items: store.Table<Int, Text, store.Unsaved> = store.Table() }

pub News is store.Tables

pub fn News.new() -> News { News {} }

// This is 0 if there's been no news.
pub fn News.latest(self) -> Int { @items.all().reversed().limit(1).keys().first() else 0 }

// Returns the item's number.
pub fn News.post(edit self, text: Str) -> Int {
  number = @latest() + 1
  @items.insert(number, text)
  @items.remove(number - max_items)
  number
}

// Returns the items that follow `seen`, as lines that each begin with a star.
pub fn News.lines(self, seen: Int, through: Int) -> Text {
  items = @items.all().after(seen).through(through).values()
  var text: Text = if items.size < through - seen { "* {wording.missed_news}\n" } else { "" }
  for item in items {
    for line in item.lines() { text.add("* {line}\n") }
  }

  text
}

test "a reader who falls too far behind is told so" {
  var news = News.new()
  for number in 1..=201 { expect news.post("item {number}") == number }

  expect news.lines(199, through: 201) == "* item 200\n* item 201\n"
  expect news.lines(1, through: 2) == "* item 2\n"
  expect news.lines(0, through: 2) == "* You've missed some news.\n* item 2\n"
}
