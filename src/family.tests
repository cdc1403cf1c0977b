test "a name can't be blank, or someone else's in another case" {
  var family = Family {}
  family.add(" Zoë ", :child)
  expect family.add("ZOË", :adult) fails :taken
  expect family.add("  ", :adult) fails :blank
  expect family.players.keys() == ["Zoë"]
}

test "forgetting a player keeps the others in order" {
  var family = Family {}
  for name in ["Ada", "Bob", "Cy", "Di"] { family.add(name, :adult) }
  family.forget("Bob")
  expect family.players.keys() == ["Ada", "Cy", "Di"]
}

test "an answer moves its own subject most, and the question the other way" {
  var family = Family {}
  family.add("Ada", :child)
  question = Question("Space", "Which planet is red?", ["Mars"], 3)
  family.learn("Ada", question, true, :typed)
  expect family.player("Ada").strength("SPACE") == 420
  expect family.player("Ada").strength("MUSIC") == 390
  expect family.difficulty(question) == 285
}

test "missing an easy question says more than missing a hard one" {
  var family = Family {}
  for name in ["Ada", "Bob"] { family.add(name, :adult) }
  family.learn("Ada", Question("Space", "Easy", ["yes"], 2), false, :typed)
  family.learn("Bob", Question("Space", "Hard", ["yes"], 10), false, :typed)
  expect family.player("Ada").strength("SPACE") == 208
  expect family.player("Bob").strength("SPACE") == 564
}

test "a right pick says less than typing the answer, and a wrong pick says more" {
  (way, if_right, if_wrong) =
    each((Way.typed, 596, 196), (Way.four, 548, 148), (Way.three, 532, 132), (Way.two, 496, 96))
  question = Question("Places", "What is the capital of Japan?", ["Tokyo"], 5)
  for (is_right, strength) in [(true, if_right), (false, if_wrong)] {
    var family = Family {}
    family.add("Ben", :older_child)
    family.learn("Ben", question, is_right, way)
    expect family.player("Ben").strength("PLACES") == strength
    expect family.difficulty(question) == 500 - (strength - 400) / 8
  }
}

test "generated questions of one kind share an estimate" {
  var family = Family {}
  family.add("Ada", :child)
  family.learn("Ada", Question("Sums", "1 + 1", ["2"], 3, kind: "ADDING"), false, :typed)
  expect family.difficulty(Question("Sums", "1 + 2", ["3"], 3, kind: "ADDING")) == 335
  expect family.difficulty(Question("Sums", "2 - 1", ["1"], 3)) == 300
}

test "rewording a question forgets what was learned, and a new difficulty shifts it" {
  var family = Family {}
  family.add("Ada", :child)
  family.learn("Ada", Question("Space", "Which planet is red?", ["Mars"], 3), true, :typed)
  expect family.difficulty(Question("Space", "Which planet is red?", ["Mars"], 5)) == 485
  expect family.difficulty(Question("Space", "Which is the red planet?", ["Mars"], 3)) == 300
}

test "the last hundred questions count as recent" {
  var family = Family {}
  for number in 1..=101 { family.add_recent(Question("Sums", "{number}", ["yes"], 3)) }

  expect family.recent.size == 100 and family.recent.first() == "2"
}

test "whoever has waited longest goes first, even if the table changes" {
  var family = Family {}
  for name in ["Ada", "Bob", "Cy"] { family.add(name, :adult) }
  expect family.take_seats() == ["Ada", "Bob", "Cy"]
  family.toggle_playing("Bob")
  expect family.take_seats() == ["Cy", "Ada"]
  family.toggle_playing("Bob")
  expect family.take_seats() == ["Bob", "Cy", "Ada"]
  expect family.take_seats() == ["Ada", "Bob", "Cy"]
}

test "someone who's forgotten and joins again has never gone first" {
  var family = Family {}
  for name in ["Ada", "Bob"] { family.add(name, :adult) }
  expect family.take_seats()[0] == "Ada" and family.take_seats()[0] == "Bob"
  family.forget("Bob")
  expect family.openers == ["Ada"]
  family.add("Bob", :adult)
  expect family.take_seats() == ["Bob", "Ada"]
}

type Name = ada | bob | cy | di
type Event = join(Name) | leave(Name) | toggle(Name) | play

// `last_opened` is the number of the event, or -1 if they never have.
data Member { name: Text, is_in: Bool = true, last_opened: Int = -1 }

test "the seats agree with a diary of who went first when" (events: List<Event>) {
  var family = Family {}, members = List<Member>()
  for time, event in Name.all.map(name => Event.join(name)) + events {
    match event {
      :join(who) => if not members.any(member => member.name == who.name) {
        family.add(who.name, :adult)
        members.push(Member { name: who.name })
      }
      :leave(who) => {
        family.forget(who.name)
        members.retain(member => member.name != who.name)
      }
      :toggle(who) => if members.find_where(member => member.name == who.name) is some(at) {
        family.toggle_playing(who.name)
        members[at].is_in = not members[at].is_in
      }
      :play => {
        seats = family.take_seats()
        present = members.filter(member => member.is_in)
        expect seats.sorted() == present.map(member => member.name).sorted()
        opener = present.min_by(member => member.last_opened) else continue
        expect seats[0] == opener.name
        for edit member in members {
          if member.name == seats[0] { member.last_opened = time }
        }
      }
    }
  }
}
