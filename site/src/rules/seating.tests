import ./fixtures { seat }

test "one student can't fill two instruments" {
  expect fill([:vihuela, :guitar], [seat(:vihuela, 1), seat(:guitar, 1)], false) is none
  expect fill([:violin_1, :violin_2], [seat(:violin_1, 1), seat(:violin_2, 1)], false) is none
}

test "a student who doubles is moved to where they're needed" {
  offers = [
    seat(:vihuela, 1), seat(:vihuela, 2),
    seat(:guitar, 1), seat(:guitar, 3),
    seat(:guitarron, 1), seat(:guitarron, 3),
  ]
  seats = fill([:vihuela, :guitar, :guitarron], offers, false) else []
  expect seats == [seat(:vihuela, 2), seat(:guitar, 1), seat(:guitarron, 3)]
}

test "a trumpeter sings only if the trumpets rest during the vocal" {
  part = each(Part.trumpet_1, Part.trumpet_2)
  offers = [seat(:voice, 1), seat(part, 1)]
  expect fill([:voice, part], offers, false) == some(offers.list())
  expect fill([:voice, part], offers, true) is none
  expect fill([part, :voice], offers, true) is none
}

test "a string player can sing while the trumpets play" {
  offers = [seat(:voice, 1), seat(:violin_1, 1), seat(:trumpet_1, 2)]
  expect fill([:voice, :violin_1, :trumpet_1], offers, true) == some(offers.list())
}

test "a large group that's one player short is refused at once" {
  var offers = [seat(:guitar, 0), seat(:guitarron, 0)].list()
  for student in 1..=200 {
    for part in Part.all[..6] { offers.push(seat(part, student)) }
  }

  expect fill(Part.all, offers, true) is none
}
