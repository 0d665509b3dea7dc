import ./fixtures { duo, invite }

test "a student clashes only with another group that plays at the same time" {
  var made = duo()
  invite(edit made, [3], start: 609)
  invite(edit made, [3, 4], start: 610)
  expect clashes(made, made.invitations[0], StudentId(3)).map(it => it.group_name) == ["Group 2"]
  expect clashes(made, made.invitations[0], StudentId(4)).is_empty()
}
