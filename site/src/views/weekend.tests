import test_tabs { css }
import ../escuelita { open, open_invitation, playable }

with test_tabs

test "each card has its set's length and the requests that it meets" {
  tab = open()
  expect tab.texts(css(".invitation .music")) == ["3:11 of 4 min", "1:01 of 3 min"]
  expect tab.texts(css(".invitation .requests")) == ["1 of 2 requests", "0 of 1 request"]
  expect tab.texts(css(".verdict")) == ["1 request not playable", "1 request not playable"]
  expect tab.attribute(css(".invitation[aria-current] .meter span"), "style") == "width: 79%;"
}

test "the playable list has each song once, with its key" {
  tab = open()
  expect playable(tab) == ["Cuatro", "Dos"]
  expect tab.texts(css(".playable .key")) == ["G Sol", "G Sol"]
  expect tab.texts(css(".playable .length")) == ["1:01", "2:10"]
  expect tab.texts(css(".playable .total")) == ["2 songs · 3:11 · 0:49 short"]
  expect tab.count(css(".playable .request")) == 1
}

test "every other song says what it needs, and requests are set apart" {
  tab = open()
  expect tab.texts(css(".unmet .naming")) == ["Uno Request Needs Trumpet 1 in G"]
  expect tab.texts(css(".others .naming")) == ["Tres Needs Guitar in D", "Cinco Needs Vocal in A"]
  expect tab.count(css(".unmet .pips span")) == 3 and tab.count(css(".unmet .hollow")) == 1
}

test "the open invitation outlasts a reload, and an unknown one opens the first" {
  tab = open()
  open_invitation(tab, "Plaza")
  tab.reload()
  expect playable(tab) == ["Cuatro"]
  tab.visit("/?group=999")
  expect playable(tab) == ["Cuatro", "Dos"]
}

test "the songs that are nearest to playable come first" {
  tab = open()
  open_invitation(tab, "Plaza")
  expect tab.texts(css(".others .naming"))
    == ["Uno Needs Trumpet 1 in G", "Cinco Needs Vocal in A", "Dos Needs Vocal and Trumpet 1 in G"]
}
