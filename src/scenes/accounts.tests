// Who is admin, and the roles that an admin gives out.
import json
import random
import server/scenarios { anonymous, as_user, start }
import ./helpers {
  enter, hire_buyer, log_in, Lot, post, put_roles, set_roles, sign_up, start_with_admin, with_key,
  with_server,
}

with scenarios

test "only an admin sets roles, and only for someone who has joined" {
  with_server(() => {
    ann = sign_up("ann")
    both = `{"scout":true,"buyer":true}`
    expect anonymous().put("/people/ann/roles", both).status() == 401
    expect ann.put("/people/ann/roles", both).status() == 403
    expect log_in("admin").put("/people/bo/roles", both).status() == 404
    expect log_in("admin").put("/people/ann/roles", `{"scout":true}`).status() == 400
    set_roles("ann", buyer: true)
  })
}

test "someone who joins under an email address can be given a role, and lose it" {
  (name, at_sign) = (each("bo@example.com", "bo@hq"), each("@", "%40"))
  with_server(() => {
    bo = sign_up(name)
    set_roles(name.replace("@", at_sign), buyer: true)
    expect bo.get("/searches").status() == 200
    set_roles(name.replace("@", at_sign))
    expect bo.get("/searches").status() == 403
    expect put_roles(log_in("admin"), "nobody{at_sign}example.com", buyer: true).status() == 404
  })
}

// Parts of a name that might mean something to a URL, or to the library that keeps accounts.
const name_parts: List<Text> = [
  "bo", "BO", "@", "@example.com", ".", "/", "\\", "%", "%40", "?", "#", ";", "+", " ", "'", "é",
  "İ",
]

test "anyone who can join can be given a role" (seed: u64) {
  var rng = random.new(seed)
  names = List.filled_by(8, _ => {
    List.filled_by(1 + rng.below(4), _ => name_parts[rng.below(name_parts.size)]).join("")
  })

  with_server(() => {
    for name in names {
      reply = enter("/join", name, "a long password")
      if reply.status() is 400 | 409 { continue }
      member = as_user(reply.text_at("id")).with_login(reply)
      expect member.get("/searches").status() == 403
      set_roles(name.percent_encode(), buyer: true)
      expect member.get("/searches").status() == 200
    }
  })
}

test "a new admin replaces the old one, who keeps their other roles" {
  with_server(() => {
    (ann, first) = (hire_buyer("ann"), log_in("admin"))
    set_roles("admin", scout: true)
    start_with_admin("boss")
    boss = log_in("boss")
    expect put_roles(boss, "ann", buyer: true).status() == 200
    for former in [first, log_in("admin")] {
      expect put_roles(former, "ann", buyer: true).status() == 403
      post(former, Lot { parcel: "A" })
    }

    expect put_roles(boss, "admin").status() == 200
    expect first.post("/posts", json.encode(Lot { parcel: "B" })).status() == 403
    for name in ["admin", "ann", ""] {
      start_with_admin(name)
      expect [boss, first, ann].map(by => put_roles(by, "ann").status()) == [200, 403, 403]
    }
  })
}

table Person | login: Str {
  admin      | "admin"
  boss       | "boss"
  loud_boss  | "BOSS"
  ann        | "ann@example.com"
}

type AccountEvent = joins(Person) | starts_as(Person) | starts_without_name
type AccountHistory = List<AccountEvent> where it.size <= 6

// Each account has the password that it was made with, which no other event uses.
test "only the last admin to be added sets roles, and no password changes" (
  events: AccountHistory,
) {
  with_server(() => {
    var accounts = Map.of_pairs([(Text("admin"), (log_in("admin"), Text("admin has a password")))])
    var admin: Text = "admin"
    for at, event in events {
      password = "the password of event {at}"
      name = match event {
        :joins(person) | :starts_as(person) => person.login
        :starts_without_name => ""
      }

      if event is :joins(_) {
        _ = enter("/join", name, password)
      } else {
        start(["ADMIN_NAME={name}", "ADMIN_PASSWORD={password}"])
      }

      account = name.lower_ascii()
      if not account.is_empty() and not accounts.has(account) {
        accounts[account] = (as_user(name).with_login(enter("/login", name, password)), password)
        if event is :starts_as(_) { admin = account }
      }

      for other, (session, first_password) in accounts {
        expect put_roles(session, "admin").status() == if other == admin { 200 } else { 403 }
        expect enter("/login", other, first_password).status() == 200
      }
    }
  })
}

test "a new admin whose password is refused replaces nobody, and one who's added stops retries" {
  with_server(() => {
    (ann, admin) = (sign_up("ann"), log_in("admin"))
    retrying = with_key(admin, "k")
    expect put_roles(retrying, "ann", buyer: true).status() == 200

    start(["ADMIN_NAME=boss", "ADMIN_PASSWORD=x"])
    expect enter("/login", "boss", "x").status() == 401
    expect put_roles(admin, "admin").status() == 200

    start_with_admin("boss")
    expect put_roles(retrying, "ann", buyer: true).status() == 403
    expect ann.get("/searches").status() == 200
    expect put_roles(log_in("boss"), "ann").status() == 200
  })
}

test "whatever fails as an admin is replaced, there's just one" {
  with_server(() => {
    first = log_in("admin")
    simulate(() => start_with_admin("boss"))
    is_added = enter("/login", "boss", "boss has a password").status() == 200
    expect put_roles(first, "admin").status() == if is_added { 403 } else { 200 }
    if is_added { expect put_roles(log_in("boss"), "admin").status() == 200 }
  })
}
