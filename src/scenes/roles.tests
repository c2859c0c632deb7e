// Admitting and dismissing growers and auctioneers, whatever their names are.
import tasks
import server/scenarios { TestClient, as_user, power_loss, start }
import ../main { with_server }
import ./helpers/dates { friday, tuesday }
import ./helpers/replies { catalog_lines, is_signed_in, names_in, refusal_of }
import ./helpers/requests {
  change_password, get_catalog, join, lot_body, offer, publish, put_day, try_password, withdraw_all,
}
import ./helpers/setup {
  Morning, admit_grower, draft_five_lots, enter, log_in, open_roses, open_tuesday, restart_naming,
  sign_up, usual_password, with_morning,
}

test "the auctioneer admits and dismisses growers" with scenarios {
  with_server(() => {
    auctioneer = log_in("auctioneer")
    (ann, _, cy) = (admit_grower(auctioneer, "ann"), admit_grower(auctioneer, "bo"), sign_up("cy"))
    expect cy.put("/growers/cy", "").status() == 403 and ann.put("/growers/cy", "").status() == 403
    expect auctioneer.put("/growers/nobody", "").status() == 404
    expect auctioneer.put("/growers/auctioneer", "").status() == 403
    expect auctioneer.get("/growers").body == `{"growers":["ann","bo"]}`

    expect auctioneer.delete("/growers/ann").status() == 204
    expect auctioneer.get("/growers").body == `{"growers":["bo"]}`
  })
}

test "a dismissed grower can't enter or edit a lot, but can withdraw one" with scenarios {
  with_server(() => {
    auctioneer = open_tuesday()
    (ann, _, paths) = draft_five_lots(auctioneer)
    expect auctioneer.delete("/growers/ann").status() == 204
    expect refusal_of(offer(ann, "iris")) == "403 not_a_grower"
    expect refusal_of(ann.put(paths[0], lot_body(ann, "iris"))) == "403 not_a_grower"
    expect ann.delete(paths[1]).status() == 204 and ann.delete(paths[3]).status() == 404
    expect ann.get("/days/{tuesday}/lots").int_at("lots.size") == 2

    expect publish(auctioneer).int_at("lots") == 4
    expect refusal_of(offer(ann, "iris")) == "403 not_a_grower"
    expect ann.delete(paths[2]).status() == 204
    expect catalog_lines() == [
      "1 #1 rose ann 06:00:00",
      "1 #2 rose bo 06:01:00",
      "2 #3 tulip ann withdrawn",
      "2 #4 iris bo 06:00:00",
    ]

    expect auctioneer.put("/growers/ann", "").status() == 204
    expect offer(ann, "iris").int_at("number") == 5
  })
}

test "a lot that races its grower's dismissal is either saved or refused" with scenarios {
  with_server(() => {
    auctioneer = open_tuesday()
    ann = admit_grower(auctioneer, "ann")
    statuses = simulate(only: [], () => tasks.map_index(2, i => match i {
      0 => auctioneer.delete("/growers/ann").status()
      else => offer(ann, "rose").status()
    }))

    expect statuses[0] == 204 and statuses[1] is 201 | 403
    expect publish(auctioneer).int_at("lots") == if statuses[1] == 201 { 1 } else { 0 }
  })
}

fn set_up_friday(client: TestClient) -> Int {
  put_day(client, friday, "2027-03-05T06:00:00Z", 1).status()
}

test "the auctioneer whom the settings name dismisses a thief for good" with scenarios {
  with_morning(Morning { auctioneer, .. } => {
    catalog = get_catalog().body
    thief =
      as_user("thief").with_login(change_password(auctioneer, "auctioneer password", "his secret"))
    restart_naming("second")
    second = log_in("second")
    expect set_up_friday(thief) == 200 and thief.delete("/growers/second").status() == 403
    expect second.delete("/growers/second").status() == 403
    expect second.put("/growers/auctioneer", "").status() == 403

    expect second.delete("/growers/auctioneer").status() == 204
    again = as_user("thief").with_login(try_password("auctioneer", "his secret"))
    for client in [thief, again] { expect set_up_friday(client) == 403 and is_signed_in(client) }
    expect get_catalog().body == catalog

    if each(false, true) { power_loss() }
    restart_naming("auctioneer")
    expect set_up_friday(thief) == 403 and thief.delete("/growers/second").status() == 403
    expect publish(second, friday).status() == 201
  })
}

test "a dismissed auctioneer can become a grower, on the token that they had" with scenarios {
  with_server(() => {
    first = open_tuesday()
    restart_naming("second")
    second = log_in("second")
    expect second.delete("/growers/auctioneer").status() == 204
    expect refusal_of(offer(first, "rose")) == "403 not_a_grower"

    expect second.put("/growers/auctioneer", "").status() == 204
    expect offer(first, "rose").status() == 201 and publish(first).status() == 403
  })
}

test "naming a grower in the settings lets nobody dismiss an auctioneer" with scenarios {
  with_server(() => {
    (first, growers) = open_roses(["ann"])
    restart_naming("second")
    (ann, second) = (growers[0], log_in("second"))
    restart_naming("ann")
    for client in [ann, first, second] {
      for name in ["auctioneer", "second"] {
        expect client.delete("/growers/{name}").status() == 403
      }
    }

    for client in [first, second] { expect client.get("/growers").body == `{"growers":["ann"]}` }
  })
}

test "a thief who races their dismissal publishes before it or not at all" with scenarios {
  with_server(() => {
    thief = open_tuesday()
    restart_naming("second")
    second = log_in("second")
    statuses = simulate(only: [], () => tasks.map_index(3, i => match i {
      0 => second.delete("/growers/auctioneer").status()
      1 => thief.delete("/growers/second").status()
      else => publish(thief).status()
    }))

    expect statuses[..2] == [204, 403] and statuses[2] is 201 | 403
    expect publish(thief).status() == 403
    expect publish(second).status() == if statuses[2] == 201 { 409 } else { 201 }
  })
}

test "a member whose name has an @ is admitted, withdraws their lots and is dismissed"
    with scenarios {
  (name, respelled) = each(
    ("ann@farm.example", "Ann@Farm.example"),
    ("Flowers@Home", "flowers@home"),
    ("Roses @ Aalsmeer", "ROSES @ AALSMEER"),
  )

  with_server(() => {
    auctioneer = open_tuesday()
    (ann, bo) = (as_user("ann").with_login(join(name, "a long password")), sign_up("bo"))
    start([])
    path = "/growers/{name.percent_encode()}"
    expect path.contains("%40")
    expect auctioneer.put(each(path, path.replace("%40", "@")), "").status() == 204
    expect names_in(auctioneer.get("/growers")) == [name]

    roses = enter(ann, "rose")
    expect withdraw_all(bo, name).status() == 403
    expect roses == "/days/{tuesday}/lots/{withdraw_all(ann, respelled).text_at("lots.0.id")}"
    expect withdraw_all(auctioneer, name).body == `{"lots":[]}`

    expect auctioneer.delete(path).status() == 204
    expect refusal_of(offer(ann, "rose")) == "403 not_a_grower"
    expect auctioneer.put("/growers/zed@farm.example", "").status() == 404
  })
}

test "an auctioneer whose name has an @ dismisses another" with scenarios {
  with_server(() => {
    for name in ["old@hall.example", "new@hall.example"] { restart_naming(name) }
    (earlier, named) = (log_in("old@hall.example"), log_in("new@hall.example"))
    expect named.delete("/growers/new@hall.example").status() == 403
    expect named.delete("/growers/old@hall.example").status() == 204
    expect set_up_friday(earlier) == 403
  })
}

test "every name that joining accepts works wherever a name is given" with scenarios {
  // Each of these means something in a path, in an address, or when case is ignored.
  mark = each(
    `@ / \ . .. % %2F ? # + ; * : " İ ß 🌹`.words().map(word => Text(word)) + [" ", "e\u{301}"]
  )
  with_server(() => {
    auctioneer = open_tuesday()
    for name in [mark, "{mark}b", "a{mark}", "a{mark}b", "a{mark}b@farm.example"] {
      joined = join(name, "a long password")
      if joined.status() != 200 {
        expect refusal_of(joined) == "400 bad_name"
        continue
      }

      (member, path) = (as_user("member").with_login(joined), "/growers/{name.percent_encode()}")
      expect try_password(name, "a long password").text_at("id") == joined.text_at("id")
      expect auctioneer.put(path, "").status() == 204
      expect names_in(auctioneer.get("/growers")) == [name]
      for client in [member, auctioneer] {
        _ = enter(member, "rose")
        expect withdraw_all(client, name).int_at("lots.size") == 1
      }

      expect auctioneer.delete(path).status() == 204
      expect names_in(auctioneer.get("/growers")).is_empty()
    }
  })
}

type Person = auctioneer | second | third | ann

type Role = buyer | grower | auctioneer

// Everyone keeps the token that they began with. `third` has no account until a restart names them.
data Roster {
  roles: Map<Person, Role> = Map(),
  clients: Map<Person, TestClient> = Map(),
  named: Person? = none,
}

fn Roster.add(edit self, person: Person, role: Role, take client: TestClient) {
  @roles[person] = role
  @clients[person] = client
}

// The settings spell the name in capitals, which makes no difference.
fn Roster.restart(edit self, named: Person?) {
  name = named?.name else ""
  start(["AUCTIONEER_NAME={name.upper_ascii()}", "AUCTIONEER_PASSWORD={usual_password(name)}"])
  @named = named
  if named is some(person) and not @roles.has(person) { @add(person, :auctioneer, log_in(name)) }
  @expect_same_roles()
}

fn Roster.ask(edit self, by: Person, whom: Person, role: Role) {
  client = @clients.get(by) else return
  path = "/growers/{whom.name}"
  status = if role is :grower {
    client.put(path, "").status()
  } else {
    client.delete(path).status()
  }

  expect status == match (@roles.get(by), @roles.get(whom)) {
    (some(:auctioneer), none) => 404
    (some(:auctioneer), some(:buyer | :grower)) => 204
    (some(:auctioneer), some(:auctioneer)) if role is :buyer and @named == by and by != whom => 204
    else => 403
  }

  if status == 204 { @roles[whom] = role }
}

fn Roster.expect_same_roles(self) {
  growers = Person.all.filter(person => @roles.get(person) == Role.grower)
  for person, client in @clients {
    listing = client.get("/growers")
    expect listing.status() == if @roles.get(person) == Role.auctioneer { 200 } else { 403 }
    if listing.status() == 200 {
      expect names_in(listing).map(name => name.lower_ascii()).sorted()
        == growers.map(grower => Text(grower.name)).sorted()
    }
  }
}

// Whoever is named asks last, so that the others find an auctioneer still there to dismiss.
fn Roster.all_ask(edit self, whom: Person) {
  for by in Person.all.sorted_by(person => @named == person) {
    for role in [Role.grower, Role.buyer] {
      @ask(by, whom, role)
      @expect_same_roles()
    }
  }
}

test "every role agrees with a plain model, whoever the settings name" with scenarios {
  (named, whom) = (if each(false, true) { some(each(Person.all)) } else { none }, each(Person.all))
  with_server(() => {
    var roster = Roster {}
    roster.add(:auctioneer, :auctioneer, log_in("auctioneer"))
    roster.add(:ann, :buyer, sign_up("ann"))
    roster.restart(Person.second)

    roster.restart(named)
    roster.all_ask(whom)
    roster.restart(whom)
    roster.all_ask(named else :second)
  })
}
