import server/scenarios { Checkpoint, checkpoint, wait }
import ./account { signed_in }
import ./confirmations { Cast, confirm_as, market_at_hotel }
import ./main { play }
import ./people { invited, person_named }
import ./studio { hang }
import ./visits { observe_as }

with scenarios

fn links_mailed_to(name: Str, since: Checkpoint) -> List<Text> {
  since.outgoing_calls("MAIL {name}@example.com").map(sent => Text(sent.body.lines()[0]))
}

test "a painter is mailed when someone else reports their work missing" {
  play(() => {
    (Cast { ann, hal, market, .. }, bo) = (market_at_hotel(), invited("Bo"))
    since = checkpoint()
    confirm_as(hal, market, :in_storage)
    observe_as(ann, market, :gone)
    wait(1m)
    expect links_mailed_to("ann", since).is_empty()

    if each(true, false) { confirm_as(hal, market, :gone) } else { observe_as(bo, market, :gone) }
    wait(1m)
    expect links_mailed_to("ann", since) == ["https://app.example/paintings/{market}"]
  })
}

test "a contact is reminded each Monday until they confirm, unless they've left" {
  set_time_limit(2m)
  play(() => {
    Cast { ann, hal, hotel, .. } = market_at_hotel()
    (drums, _) = (hang(ann, "Drums", hotel, 30), invited("Lee", :contact, hotel))
    signed_in("admin").send(Server.people.set_disabled(person_named("Lee").id, true))
    since = checkpoint()
    wait(24h * 8)
    expect links_mailed_to("hal", since)
      == ["https://app.example/confirm", "https://app.example/confirm"]

    confirm_as(hal, drums, :on_wall)
    wait(24h * 7)
    expect links_mailed_to("hal", since).size == 2 and links_mailed_to("lee", since).is_empty()
  })
}
