// Logging in and out, and changing a password.
import tasks
import server/scenarios { anonymous, as_user, kill, power_loss, start }
import ../main { with_server }
import ./helpers/dates { tuesday, wednesday }
import ./helpers/replies { behind_on, is_signed_in, refusal_of }
import ./helpers/requests { change_password, join, lot_body, publish, try_password, with_key }
import ./helpers/setup { enter, log_in, open_day, open_roses, open_tuesday, publish_roses, sign_up }

test "logging out ends just the token that it's sent with" with scenarios {
  with_server(() => {
    (first, second) = (sign_up("ann"), log_in("ann"))
    expect first.post("/logout", "").status() == 204
    expect not is_signed_in(first) and is_signed_in(second)

    kill()
    start([])
    expect not is_signed_in(first) and is_signed_in(second)
  })
}

test "a new password ends the old one and every earlier token, and nothing else" with scenarios {
  with_server(() => {
    (auctioneer, growers) = open_roses(["ann", "bo"])
    (ann, bo, ann_again) = (growers[0], growers[1], log_in("ann"))
    _ = publish_roses(auctioneer, tuesday, growers)
    open_day(auctioneer, wednesday)
    draft = enter(ann, "rose", wednesday)
    expect ann.put("/follows", `{"kinds":["rose"]}`).status() == 200

    refusal = change_password(ann, "a wrong guess", "a new secret")
    expect refusal_of(refusal) == "403 bad_password"
    expect is_signed_in(ann) and is_signed_in(ann_again)
    expect try_password("ann", "a new secret").status() == 401

    changed = change_password(ann, "ann password", "a new secret")
    expect changed.status() == 200
    if each(false, true) {
      power_loss()
      start([])
    }

    expect not is_signed_in(ann) and not is_signed_in(ann_again) and is_signed_in(bo)
    expect try_password("ann", "ann password").status() == 401
    expect try_password("ann", "a new secret").status() == 200

    renewed = as_user("ann").with_header("authorization", "Bearer {changed.text_at("token")}")
    expect renewed.put(draft, lot_body(renewed, "rose", 80)).status() == 200
    expect renewed.get("/days/{tuesday}/lots").text_at("lots.0.status") == "listed"
    expect renewed.get("/follows").body == `{"kinds":["rose"]}`
    expect behind_on("rose") == "ann -0.5, bo 0.5"
  })
}

test "the auctioneer's new password outlasts a restart with the first one still set"
    with scenarios {
  with_server(() => {
    auctioneer = open_tuesday()
    expect change_password(auctioneer, "auctioneer password", "a new secret").status() == 200
    kill()
    start([])
    expect try_password("auctioneer", "auctioneer password").status() == 401
    expect publish(auctioneer).status() == 401
    renewed = as_user("auctioneer").with_login(try_password("auctioneer", "a new secret"))
    expect publish(renewed).status() == 201
  })
}

test "a new password is refused just if joining would refuse it" with scenarios {
  name = "Émilie Rose"
  (password, status) = each<(Text, Int)>(
    ("", 400),
    ("x7#kq2z", 400),
    ("x7#kq2z!", 200),
    ("x7#k".repeat(1_024), 200),
    ("x7#k".repeat(1_024) + "!", 400),
    ("password", 400),
    (name, 400),
    (" éMILIE rOSE ", 400),
    ("E\u{301}milie Rose", 400),
    ("Émİlıe Rose", 400),
    ("Emilie Rose", 200),
    ("{name}\u{0}", 200),
  )

  with_server(() => { expect join(name, password).status() == status })

  with_server(() => {
    member = as_user("member").with_login(join(name, "the first one"))
    reply = change_password(member, "the first one", password)
    expect reply.status() == status
    if status == 400 { expect refusal_of(reply) == "400 bad_password" }
    expect is_signed_in(member) == (status == 400)
    expect try_password(name, if status == 400 { "the first one" } else { password }).status()
      == 200
  })
}

test "changing a password takes both a token and the old password" with scenarios {
  with_server(() => {
    ann = sign_up("ann")
    expect change_password(anonymous(), "ann password", "a new secret").status() == 401
    expect ann.post("/password", `{"new_password":"a new secret"}`).status() == 400
    expect change_password(sign_up("bo"), "ann password", "a new secret").status() == 403
    expect is_signed_in(ann) and try_password("ann", "ann password").status() == 200
  })
}

test "repeating an earlier join or login doesn't get past a new password" with scenarios {
  with_server(() => {
    (path, form) = (each("/join", "/login"), "name=ann&password=ann+password")
    if path == "/login" { _ = sign_up("ann") }
    thief = with_key(anonymous(), "the same key")
    ann = as_user("ann").with_login(thief.post(path, form, :form))
    expect change_password(ann, "ann password", "a new secret").status() == 200
    expect not thief.post(path, form, :form).contains(`"token"`)
  })
}

test "a thief who races a change of password is shut out, unless they change it first"
    with scenarios {
  with_server(() => {
    (ann, thief) = (sign_up("ann"), log_in("ann"))
    replies = simulate(only: [], () => tasks.map_index(3, i => match i {
      0 => change_password(ann, "ann password", "her new secret")
      1 => change_password(thief, "ann password", "his new secret")
      else => try_password("ann", "ann password")
    }))

    expect replies[..2].count(reply => reply.status() == 200) == 1
    for i, password in ["her new secret", "his new secret"] {
      has_won = replies[i].status() == 200
      expect try_password("ann", password).status() == if has_won { 200 } else { 401 }
      if has_won {
        expect is_signed_in(as_user("winner").with_login(replies[i]))
      }
    }

    expect not is_signed_in(ann) and not is_signed_in(thief)
    if replies[2].status() != 401 {
      expect not is_signed_in(as_user("thief").with_login(replies[2]))
    }
  })
}

test "whatever fails, the password and the tokens change together or not at all" with scenarios {
  set_time_limit(5m)
  with_server(() => {
    ann = sign_up("ann")
    reply = simulate(() => change_password(ann, "ann password", "a new secret"))
    has_changed = not is_signed_in(ann)
    if reply.end is :status(200) { expect has_changed }
    if has_changed { expect reply.end is not :status(400..=499) }
    expect ["ann password", "a new secret"].map(password => try_password("ann", password).status())
      == if has_changed { [401, 200] } else { [200, 401] }
  })
}
