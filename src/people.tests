import test_tabs { css }
import server/scenarios { anonymous, checkpoint }
import ./confirmations
import ./main { play }
import ./people
import ./reset
import ./venues
import ./works
import ./helpers/acts { add_venue, confirm_as, hang }
import ./helpers/casts { Cast, market_at_hotel }
import ./helpers/users { invited, mailed_code, person_named, signed_in }

with scenarios

test "a coordinator invites a contact, makes them a member, and disables them" with test_tabs {
  play(() => {
    (admin, since) = (signed_in("admin"), checkpoint())
    _ = add_venue(admin, "Hotel")
    tab = admin.open_tab("/people")
    tab.click("Invite someone")
    tab.type("Their name", "Ann")
    tab.type("Their email", "ann@example.com")
    tab.type("Their role", "Venue contact")
    tab.type("Their venue", "Hotel, Jacmel")
    tab.click("Send the invitation")
    expect tab.texts(css("tbody td"))[..5]
      == ["Ann", "ann@example.com", "Venue contact", "Hotel", "Invited"]
    anonymous().send(Server.reset.set_password(mailed_code("ann", since), "a-password"))

    ann = signed_in("ann")
    expect ann.send(Server.venues.list()) fails e and e.kind is :forbidden
    tab.click("Manage Ann")
    tab.click("Change role")
    tab.type("Their role", "Member")
    tab.click("Save")
    expect ann.send(Server.venues.list()).size == 1
    expect person_named("Ann").position == Position { role: :member, venue_id: none }

    tab.click("Manage Ann")
    tab.click("Disable")
    expect ann.send(Server.venues.list()) fails e and e.kind is :signed_out
  })
}

test "a contact who's moved to another venue sees its works, and none at the old one" {
  play(() => {
    Cast { ann, hal, hotel, market } = market_at_hotel()
    shop = add_venue(ann, "Shop")
    harbor = hang(ann, "Harbor", shop, 1)
    move = Edit.of(
      Position { role: :contact, venue_id: hotel },
      Position { role: :contact, venue_id: shop },
    )
    _ = signed_in("admin").send(Server.people.set_position(person_named("Hal").id, move))

    shown = hal.send(Server.confirmations.consignment())
    expect shown.venue == "Shop" and shown.works.map(work => work.id) == [harbor]
    expect confirm_as(hal, market, :on_wall) fails e and e.kind is :not_found
  })
}

test "a member who's made a contact no longer sees what members do, though they stay signed in" {
  play(() => {
    (Cast { hotel, market, .. }, bo) = (market_at_hotel(), invited("Bo"))
    change = Edit.of(Position {}, Position { role: :contact, venue_id: hotel })
    _ = signed_in("admin").send(Server.people.set_position(person_named("Bo").id, change))
    expect bo.send(Server.works.one(market)) fails e and e.kind is :forbidden
    expect bo.send(Server.confirmations.consignment()).works.map(work => work.id) == [market]
  })
}

test "a contact has to be given a venue that exists" {
  play(() => {
    position = Position { role: :contact, venue_id: each(none, some("nowhere")) }
    inviting = Server.people.invite("Ann", "ann@example.com", position)
    expect signed_in("admin").send(inviting) fails e
      and e.message == "Choose the venue that they speak for."
  })
}

test "a withdrawn invitation's link no longer works" {
  play(() => {
    (admin, since) = (signed_in("admin"), checkpoint())
    admin.send(Server.people.invite("Ann", "ann@example.com", Position {}))
    code = mailed_code("ann", since)
    admin.send(Server.people.withdraw(person_named("Ann").id))
    expect anonymous().send(Server.reset.set_password(code, "a-password")) fails _
  })
}

test "a coordinator can disable another, even the first, but not themselves" {
  play(() => {
    (ann, first) = (invited("Ann", :coordinator), signed_in("admin"))
    (ann_id, first_id) = (person_named("Ann").id, person_named("Coordinator").id)
    ann.send(Server.people.set_disabled(first_id, true))
    expect first.send(Server.people.list()) fails e and e.kind is :signed_out
    expect ann.send(Server.people.set_disabled(ann_id, true)) fails e and e.kind is :forbidden
  })
}

test "a painter can't be made a contact" {
  play(() => {
    ann = invited("Ann")
    hotel = add_venue(ann, "Hotel")
    _ = hang(ann, "Market", hotel, 1)
    change = Edit.of(Position {}, Position { role: :contact, venue_id: hotel })
    expect signed_in("admin")
        .send(Server.people.set_position(person_named("Ann").id, change)) fails e
      and e.message.starts_with("They have paintings here")
    expect ann.send(Server.works.mine()).size == 1
  })
}
