// Entering, editing and removing lots before their day is published.
import server/scenarios { anonymous, wait }
import server/two_worlds
import ../main { with_server }
import ./helpers/dates { march, tuesday }
import ./helpers/replies { refusal_of }
import ./helpers/requests { change_password, lot_body, offer }
import ./helpers/setup { admit_grower, draft_five_lots, enter, open_tuesday, sign_up }

test "a grower drafts lots, which only they and the auctioneer can see or withdraw" with scenarios {
  with_server(() => {
    auctioneer = open_tuesday()
    (ann, bo) = (admit_grower(auctioneer, "ann"), admit_grower(auctioneer, "bo"))
    (roses, tulips) = (enter(ann, "rose"), enter(ann, "tulip"))
    expect ann.put(roses, lot_body(ann, "rose", 80)).status() == 200
    expect ann.get("/days/{tuesday}/lots").int_at("lots.0.stems") == 80
    expect auctioneer.get("/days/{tuesday}/lots").int_at("lots.size") == 2

    expect bo.get("/days/{tuesday}/lots").int_at("lots.size") == 0
    expect bo.put(roses, lot_body(bo, "rose")).status() == 404 and bo.delete(roses).status() == 404

    expect ann.delete(roses).status() == 204 and auctioneer.delete(tulips).status() == 204
    expect ann.get("/days/{tuesday}/lots").int_at("lots.size") == 0
  })
}

test "a lot needs an admitted grower, a known kind and a day that hasn't begun" with scenarios {
  with_server(() => {
    auctioneer = open_tuesday()
    ann = admit_grower(auctioneer, "ann")
    for other in [sign_up("buyer"), auctioneer] {
      expect refusal_of(offer(other, "rose")) == "403 not_a_grower"
    }

    expect refusal_of(offer(ann, "orchid")) == "400 unknown_kind"
    expect ann.post("/days/{tuesday}/lots", lot_body(ann, "rose", 0)).status() == 400
    expect offer(ann, "rose", march(9)).status() == 404
    wait(21h)
    expect refusal_of(offer(ann, "rose")) == "409 sales_begun"
  })
}

test "after the start, a draft can be withdrawn but not edited" with scenarios {
  with_server(() => {
    (ann, _, paths) = draft_five_lots(open_tuesday())
    wait(21h)
    expect refusal_of(ann.put(paths[0], lot_body(ann, "iris"))) == "409 sales_begun"
    expect ann.delete(paths[0]).status() == 204
    expect ann.get("/days/{tuesday}/lots").int_at("lots.size") == 2
  })
}

test "nobody but the auctioneer can tell that a grower has a draft" with scenarios {
  set_time_limit(5m)
  two_worlds.run(with_server, worlds => {
    auctioneer = open_tuesday()
    (ann, bo) = (admit_grower(auctioneer, "ann"), admit_grower(auctioneer, "bo"))
    _ = enter(bo, "rose")
    outsiders = [bo, sign_up("dee"), anonymous()]
    _ = worlds.secretly(owner: ann, outsiders: outsiders, () => offer(ann, "rose"))
    _ = enter(bo, "rose")
    for outsider in outsiders {
      _ = change_password(outsider, "ann password", "a new secret")
    }
  })
}
