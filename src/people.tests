import test_tabs { css }
import server/scenarios { TestClient, anonymous, checkpoint }
import ./account { mailed_code, signed_in }
import ./main { play }
import ./people
import ./reset
import ./studio { hang }
import ./venues { add_venue }
import ./works

with scenarios

// Returns someone whom the first coordinator has invited.
pub fn invited(name: Str, role: Role = :member, venue_id: Text? = none) -> TestClient {
  (admin, since) = (signed_in("admin"), checkpoint())
  admin.send(Server.people.invite(name, "{name.lower_ascii()}@example.com", Position {
    role,
    venue_id,
  }))

  anonymous().send(Server.reset.set_password(mailed_code(name, since), "a-password"))
  signed_in(name)
}

pub fn person_named(name: Str) -> Person {
  everyone = signed_in("admin").send(Server.people.list())
  everyone.first_where(it => it.name == name) else panic("not listed")
}

test "a coordinator invites a contact, makes them a member, and disables them" with test_tabs {
  play(() => {
    (admin, since) = (signed_in("admin"), checkpoint())
    _ = add_venue(admin, "Hotel")
    tab = admin.open_tab("/people")
    tab.click("Invite someone")
    tab.type("Their name", "Ann")
    tab.type("Their email", "ann@example.com")
    tab.type("Their role", "Venue contact")
    tab.type("Their venue", "Hotel, Jacmel")
    tab.click("Send the invitation")
    expect tab.texts(css("tbody td"))[..5]
      == ["Ann", "ann@example.com", "Venue contact", "Hotel", "Invited"]
    anonymous().send(Server.reset.set_password(mailed_code("ann", since), "a-password"))

    ann = signed_in("ann")
    expect ann.send(Server.venues.list()) fails e and e.kind is :forbidden
    tab.click("Manage Ann")
    tab.click("Change role")
    tab.type("Their role", "Member")
    tab.click("Save")
    expect ann.send(Server.venues.list()).size == 1
    expect person_named("Ann").position == Position { role: :member, venue_id: none }

    tab.click("Manage Ann")
    tab.click("Disable")
    expect ann.send(Server.venues.list()) fails e and e.kind is :signed_out
  })
}

test "a contact has to be given a venue that exists" {
  play(() => {
    position = Position { role: :contact, venue_id: each(none, some("nowhere")) }
    inviting = Server.people.invite("Ann", "ann@example.com", position)
    expect signed_in("admin").send(inviting) fails e
      and e.message == "Choose the venue that they speak for."
  })
}

test "a withdrawn invitation's link no longer works" {
  play(() => {
    (admin, since) = (signed_in("admin"), checkpoint())
    admin.send(Server.people.invite("Ann", "ann@example.com", Position {}))
    code = mailed_code("ann", since)
    admin.send(Server.people.withdraw(person_named("Ann").id))
    expect anonymous().send(Server.reset.set_password(code, "a-password")) fails _
  })
}

test "a coordinator can disable another, even the first, but not themselves" {
  play(() => {
    (ann, first) = (invited("Ann", :coordinator), signed_in("admin"))
    (ann_id, first_id) = (person_named("Ann").id, person_named("Coordinator").id)
    ann.send(Server.people.set_disabled(first_id, true))
    expect first.send(Server.people.list()) fails e and e.kind is :signed_out
    expect ann.send(Server.people.set_disabled(ann_id, true)) fails e and e.kind is :forbidden
  })
}

test "a painter can't be made a contact" {
  play(() => {
    ann = invited("Ann")
    hotel = add_venue(ann, "Hotel")
    _ = hang(ann, "Market", hotel, 1)
    change = Edit.of(Position {}, Position { role: :contact, venue_id: hotel })
    expect signed_in("admin")
        .send(Server.people.set_position(person_named("Ann").id, change)) fails e
      and e.message.starts_with("They have paintings here")
    expect ann.send(Server.works.mine()).size == 1
  })
}
